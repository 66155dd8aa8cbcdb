import icons { Icon }
import ../../share/terms { Ending }

// Shows how a case ended, or that it's still open.
pub view EndingBadge(ending: Ending?) {
  match ending {
    some(:kept) => <span class="badge success"><Icon name={icons.eye}/>"Kept"</span>
    some(:hidden) => <span class="badge danger"><Icon name={icons.eye_off}/>"Hidden"</span>
    some(:withdrawn) => <span class="badge"><Icon name={icons.undo_2}/>"Withdrawn"</span>
    none => <span class="badge warning"><Icon name={icons.scale}/>"With the jury"</span>
  }
}
