// How far a learner has got with a puzzle, as every screen shows it.
import icons { Icon }
import ../../src/progress { Standing }

pub fn is_solved(standing: Standing) -> Bool { standing is :helped | :unaided }

pub table label_of(standing: Standing) -> Str {
  :untried => "Not started"
  :trying  => "Still trying"
  :helped  => "Solved with help"
  :unaided => "Solved unaided"
}

pub view StandingIcon(standing: Standing) {
  match standing {
    :untried => {}
    :trying => <Icon name={icons.ellipsis}/>
    :helped => <Icon name={icons.check}/>
    :unaided => <Icon name={icons.star}/>
  }
}

pub view StandingBadge(standing: Standing) {
  <span
    class="badge"
    class.success={standing is :unaided}
    class.primary={standing is :helped}
    class.warning={standing is :trying}
  >
    <StandingIcon standing={standing}/>
    {label_of(standing)}
  </span>
}
