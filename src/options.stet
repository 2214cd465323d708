// Declares the command line. The comments on the commands and their options are also the help.
import cli
import ./generate { RouterCount, Shape }
import ./landmarks { Method }
import ./network { Length }
import ./packets { PacketCount }

// Builds Thorup-Zwick routing tables, and shows how much memory a bounded detour saves.
// A NETWORK is a file, or - for standard input, with a line for each link: ROUTER ROUTER [LENGTH].
pub type Command =
  // weigh the memory saved against the detours
  | summary(network: cli.FileOrDash, Choice, Traffic, Extras)
  // do that for several choices of landmarks
  | compare(network: cli.FileOrDash, Sweep, Traffic, Extras)
  // follow one packet, hop by hop
  | trace(network: cli.FileOrDash, from: Text, to: Text, Choice, Extras)
  // print one router's label and table
  | table(network: cli.FileOrDash, router: Text, Choice, Extras)
  | landmarks(network: cli.FileOrDash, Choice)  // list the landmarks, as --at-file reads them
  | change(network: cli.FileOrDash, Choice)  // show what --add and --drop do to tables and routes
  | generate(Blueprint)  // print a made-up network, whose SHAPE is grid or internet

pub data Choice {
  landmarks: Size?,  // how many landmarks to pick, by default the root of the router count
  // how to pick them, by default balanced, which may add more
  pick: Method?,
  at: List<Text>,                   // make this router a landmark, in place of picking any
  at_file: cli.FileOrDash? = none,  // do that for each router in this file, one on each line
  add: List<Text> = [],             // add this router to the landmarks that the other options give
  drop: List<Text> = [],            // drop this router from them
  seed: Int = 1,                    // another seed makes other random choices
}
  where at.is_empty() or (landmarks is none and pick is none),
    "--at can't go with --landmarks or --pick",
    at_file is none or (landmarks is none and pick is none),
    "--at-file can't go with --landmarks or --pick"

pub fn Choice.is_named(self) -> Bool { not @at.is_empty() or @at_file is not none }

pub fn Choice.has_changes(self) -> Bool { not @add.is_empty() or not @drop.is_empty() }

pub fn Choice.method(self) -> Method { @pick else :balanced }

pub data Sweep {
  landmarks: List<Size>,               // a number of landmarks to try, by default a range of them
  pick: List<Method>,                  // a way of picking them to try, by default balanced
  at_file: List<cli.FileOrDash> = [],  // a file of landmarks to try, with a name on each line
  seed: Int = 1,                       // another seed makes other random choices
}

// Files take the place of the usual rows, unless an option asks for picked ones too.
pub fn Sweep.methods(self) -> List<Method> {
  if not @pick.is_empty() { return @pick }
  if @landmarks.is_empty() and not @at_file.is_empty() { [] } else { [:balanced] }
}

pub data Traffic {
  packets: PacketCount = 10_000,  // how many packets to send, at most
}

pub data Extras {
  neighbors: Bool = false,  // add each router's neighbors to its cluster
}

pub data Blueprint {
  shape: Shape,
  routers: RouterCount,
  longest: Length = 1,  // give the links random lengths from 1 to N
  seed: Int = 1,        // another seed gives another network
}

pub Command is cli.Cli

pub Choice is cli.Cli {
  landmarks as "-k --landmarks",
  pick as "--pick",
  at as "--at ROUTER",
  at_file as "--at-file FILE",
  add as "--add ROUTER",
  drop as "--drop ROUTER"
}

pub Sweep is cli.Cli {
  landmarks as "-k --landmarks", pick as "--pick", at_file as "--at-file FILE"
}

pub Traffic is cli.Cli
pub Extras is cli.Cli
pub Blueprint is cli.Cli { shape as "SHAPE", routers as "ROUTERS" }
