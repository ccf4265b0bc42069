// The command. It's the only module that reads or writes anything.
import cli
import io
import system
import ./clash { Clash }
import ./director { Budget }
import ./draft { NoDraft }
import ./fidget
import ./itinerary { Unreachable }
import ./near_miss
import ./picture/film
import ./report
import ./scene { Role, Scene }
import ./scene_file
import ./shared_place { SharedPlace }
import ./show { Show }

// Choreographs two neighbors who finish their errands without ever seeing each other.
data Options {
  scene: cli.FileOrDash,  // the floor plan and the errands, or - for standard input
  // save the SVG here. Without this it's printed, and the list goes to standard error
  out: cli.File?,
  cones: Bool,         // draw what each neighbor can see
  fidget: Bool,        // have a waiting neighbor look about now and then
  script: Bool,        // also list what each neighbor does on every tick
  seed: Int = 1,       // another number may give another choreography
  effort: Effort = 1,  // search N times as hard
}

type Effort = Int where 1 <= it <= 255

Options is cli.Cli { scene as "SCENE", out as "-o --out FILE" }

data Failure { exit_code: u8, message: Text }

const no_choreography: u8 = 1
const bad_input: u8 = 2
const lost_output: u8 = 3

fn read_scene(path: Path?) -> Scene {
  bytes = io.reader_or_stdin(path).read_all() catch e {
    fail Failure { exit_code: bad_input, message: "{e}" }
  }

  text = bytes.utf8() else fail Failure { exit_code: bad_input, message: "the scene isn't UTF-8" }
  scene_file.parse(text) catch e {
    message = if e.line_number is some(number) { "line {number}: {e.message}" } else { e.message }
    fail Failure { exit_code: bad_input, message }
  }
}

fn at_best(scene: Scene, errands_done: [Int; 2]) -> Text {
  progress = Role.all.map(role => {
    neighbor = scene.neighbor(role)
    "{neighbor.name} finished {errands_done[Int(role)]} of {neighbor.errands.size.with_noun("errand", "errands")}"
  })

  "At best, {progress.join(" and ")}"
}

fn explain(scene: Scene, failure: NoDraft) -> Text {
  match failure {
    :seen_from_start => "one neighbor can see the other from the start"
    :impossible(errands_done) => {
      has_cues =
        Role.all.any(role => scene.neighbor(role).errands.any(errand => errand.cue is not none))
      remedy = if has_cues { "loosening a cue, or another door" } else { "another door" }
      "there's no way to play this scene unseen. Try {remedy}, a pillar or an alcove. {at_best(scene, errands_done)}"
    }
    :gave_up(errands_done) => "the search gave up, though there may be a way. Try a higher --effort. {at_best(scene, errands_done)}"
  }
}

fn name_cues(line_numbers: [Int]) -> Text {
  (earlier, last) = (line_numbers[..line_numbers.size - 1], line_numbers[line_numbers.size - 1])
  if earlier.is_empty() { return "the cue on line {last}" }
  "the cues on lines {earlier.map(number => "{number}").join(", ")} and {last}"
}

fn choreograph(scene: Scene, options: Options) -> Show {
  director.direct(scene, options.seed, Budget.for_effort(u8(options.effort))) catch e {
    message = match e {
      Clash(found) => "{name_cues(found.line_numbers)} can't be kept"
      SharedPlace(found) => "{name_cues([found.line_number])} can't be kept, since both would have to stand on {scene.plan.mark_on(found.square)}"
      Unreachable(lost) => "{lost.name} has no way to get to {lost.goal}"
      NoDraft(failure) => explain(scene, failure)
    }

    fail Failure { exit_code: no_choreography, message }
  }
}

// The file that the scene is in, even if it comes by standard input. Ask before reading it.
fn scene_stat(scene: Path?) -> io.Stat? {
  if scene is some(path) { return io.stat(path) }
  if Stdin.stat_file() is :ok(stat) { stat } else { none }
}

fn is_scene_file(scene: Path?, out: Path) -> Bool {
  scene_stat(scene) is some(input) and io.stat(out) is some(output) and input.is_same_file(output)
}

fn refuse_to_overwrite(scene: Path?, out: Path?) {
  output = out else return
  is_same = is_scene_file(scene, output) catch e {
    fail Failure { exit_code: bad_input, message: "{e}" }
  }

  if is_same {
    fail Failure { exit_code: bad_input, message: "--out would overwrite the scene" }
  }
}

fn deliver(out: Path?, svg: Str, words: Str) {
  io.save_or_print(out, add => add(svg))
  if out is not none {
    io.with_stdout(add => add(words))
  } else if Stderr.write(words) is :failed(reason) {
    fail io.Error { path: "standard error", reason }
  }
}

fn run(options: Options) {
  refuse_to_overwrite(options.scene.path(), options.out?.path())
  scene = read_scene(options.scene.path())
  var show = choreograph(scene, options)
  if options.fidget { show = fidget.with_looks(show) }
  misses = near_miss.find_all(show)
  words = report.list(show, misses, has_script: options.script)
  deliver(options.out?.path(), film.svg(show, misses, has_cones: options.cones), words) catch e {
    fail Failure { exit_code: lost_output, message: "{e}" }
  }
}

fn main() -> u8 {
  options = cli.read<Options>("farce") catch e { return cli.report(e) }
  run(options) catch failure {
    return io.report(failure.exit_code, "farce: {system.unquoted_line(failure.message)}")
  }

  0
}
