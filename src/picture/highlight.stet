// The moments of a show that the film freezes on.
import /src/near_miss { NearMiss }
import /src/on_cue { OnCue }
import /src/show { Show }

pub type Highlight = close_call(NearMiss) | cue(OnCue)

pub fn Highlight.tick(self) -> Int {
  match self {
    :close_call(miss) => miss.tick
    :cue(moment) => moment.tick
  }
}

// They're in order of tick. On a shared tick the close call comes first, and then the cues as
// listed.
pub fn find_all(show: Show, misses: [NearMiss]) -> List<Highlight> {
  calls = misses.map(miss => Highlight.close_call(miss))
  cues = on_cue.find_all(show).map(moment => Highlight.cue(moment))
  (calls + cues).sorted_by(highlight => highlight.tick())
}
