// Small marks that the chart, the header, the journal and the guide share.
import icons { Icon }
import ../rules/giants { Giant }
import ../rules/senses { Sense }

// The mark of a place where this giant walks every day.
pub view Footprints(giant: Giant) {
  <span class="prints" style.background-color={giant.color}><Icon name={icons.footprints}/></span>
}

pub view SenseMark(sense: Sense) {
  match sense {
    :sight => <Icon name={icons.eye}/>
    :touch => <Icon name={icons.circle_dot}/>
    :smell => <Icon name={icons.wind}/>
    :hearing => <Icon name={icons.ear}/>
    :tremor => <Icon name={icons.activity}/>
  }
}
