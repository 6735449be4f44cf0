// Shows an array as a table. The last axis runs across, under its name, and the others run down.
part of named_axes

pub NamedArray<T: Copy + Owned + Shown> is Shown {
  fn text(self) -> Text {
    across = @axes.last() else return "{@values()[0]}"
    if @values().is_empty() {
      return "empty: {@axes.map(axis => "{axis.name} ({axis.size()})").join(" by ")}"
    }

    down = @axes[..@axes.size - 1]
    var rows = [down.map(_ => Text()) + [across.name], names_of(down) + across.labels()].list()
    for row in 0..@values().size / across.size() {
      cells = @values().chunk(row, across.size()).map(value => "{value}")
      rows.push(layout.labels_at(down, row) + cells)
    }

    alignments = List.filled(down.size, Align.left) + List.filled(across.size(), Align.right)
    unicode.format_table(rows, alignments).trim_suffix("\n")
  }
}
