// How a view is shown. Each has a shape and a word as well as a color. None is an untested one.
import icons { Icon }
import ../../share/coverage { Sight }

pub fn sight_label(sight: Sight?) -> Text { Text(sight?.label else "Untested") }

// style.css gives each of these classes its colors.
pub table sight_class(sight: Sight?) -> Literal {
  some(:seated)   => "seated"
  some(:standing) => "standing"
  some(:hidden)   => "hidden"
  none            => "untested"
}

pub view SightIcon(sight: Sight?) {
  match sight {
    some(:seated) => <Icon name={icons.armchair}/>
    some(:standing) => <Icon name={icons.person_standing}/>
    some(:hidden) => <Icon name={icons.eye_off}/>
    none => <Icon name={icons.circle_dashed}/>
  }
}

pub view SightBadge(sight: Sight?) {
  <span class="badge sight {sight_class(sight)}">
    <SightIcon sight={sight}/>{sight_label(sight)}
  </span>
}
