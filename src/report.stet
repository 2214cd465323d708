// Words the results for a student.
import ./network { Network }

pub fn overview(network: Network) -> Text {
  parts = if network.parts.size > 1 {
    ", in {counted(network.parts.size, "separate part")}"
  } else {
    ""
  }

  "Network: {counted(network.size(), "router")} and {counted(network.link_count(), "link")}{parts}\n"
}

fn counted(count: Int, noun: Str) -> Text {
  "{count.with_commas()} {noun}{if count == 1 { "" } else { "s" }}"
}
