import icons { Icon }
import ../../share/terms { Verdict }

// Shows how a case ended, or that it's still open.
pub view VerdictBadge(verdict: Verdict?) {
  match verdict {
    some(:keep) => <span class="badge success"><Icon name={icons.eye}/>"Kept"</span>
    some(:hide) => <span class="badge danger"><Icon name={icons.eye_off}/>"Hidden"</span>
    none => <span class="badge warning"><Icon name={icons.scale}/>"With the jury"</span>
  }
}
