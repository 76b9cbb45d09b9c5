// Writes a layout as an Excellon file that can be read in only one way.
import ./layout { Layout }
import ./length { exact_text }

// Every number has a decimal point, and every hole has both coordinates. The holes stay in order.
pub fn write(layout: Layout) -> Text {
  var text = "M48\nFMAT,2\nMETRIC\n"
  for drill in layout.drills {
    for note in drill.notes { text.add(";{note}\n") }
    text.add("{tool_name(drill.tool)}C{exact_text(drill.diameter)}\n")
  }

  text.add("%\nG90\nG05\n")

  var current_tool: Int? = none
  for hole in layout.holes {
    if current_tool != hole.tool { text.add("{tool_name(hole.tool)}\n") }
    current_tool = hole.tool
    text.add("X{exact_text(hole.at.x)}Y{exact_text(hole.at.y)}\n")
  }

  text + "M30\n"
}

pub fn tool_name(tool: Int) -> Text { "T{tool.zero_pad(2)}" }
