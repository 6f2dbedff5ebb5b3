import ../notebook
import ../rules/diagram { Segment }
import ../rules/nesting { Id }
import ./words

// The lines are stretched to fit their box, where the width is 1 and so is each level's height.
pub view PathsDiagram(item: Id) {
  drawing = diagram.leading_to(notebook.outline.nesting, notebook.atlas, item) else return

  <figure aria-hidden="true">
    <div style.--levels={drawing.levels} style.--columns={drawing.columns}>
      <svg viewBox="0 -0.5 1 {drawing.levels}" preserveAspectRatio="none">
        for number, segment in drawing.segments key number { <Line segment={segment}/> }
      </svg>
      for node in drawing.nodes {
        <span
          class="node {words.tint(node.item)}"
          class.mirror={notebook.atlas.is_mirrored(node.item)}
          class.goal={node.item == item}
          style.--level={node.spot.level}
          style.--across={node.spot.across}
        >
          <span>{words.title(notebook.outline, node.item)}</span>
        </span>
      }
    </div>
  </figure>
}

view Line(segment: Segment) {
  Segment { item, from, to } = segment
  bend = F64(from.level) + 0.5

  <path
    class={words.tint(item)}
    class.mirror={notebook.atlas.is_mirrored(item)}
    d="M {from.across} {from.level} C {from.across} {bend + 0.2} {to.across} {bend - 0.2} {to.across} {to.level}"
  />
}
