// The top of the page, with the day and the robot's charge.
import icons { Icon }
import ../play
import ../rules/geography { Day, full_charge }
import ./guide { Guide }
import ./marks { Footprints }
import ./new_home { NewHome }

pub view Masthead() {
  var is_moving = false
  var wants_guide = false

  <header id="masthead">
    <h1><i>"Voyages of the "</i>"Floor Sweeper"</h1>
    if play.has_cat {
      <span class="cat" role="img" aria-label="This household has a cat">
        <Icon name={icons.cat}/>"Cat"
      </span>
    }
    if play.week.phase != :over {
      <ul class="giants" aria-label="The giants">
        for giant in play.week.home.cast.both() {
          <li><Footprints giant={giant}/>{giant.grand}</li>
        }
      </ul>
      <ol aria-label="The week">
        for day in Day.all {
          <li aria-current={day == play.week.day} class.past={day.is_before(play.week.day)}>
            {day.title.first_bytes(3)}
          </li>
        }
      </ol>
      <div class="battery" role="img" aria-label="Charge: {play.week.charge} of {full_charge}">
        <Icon name={icons.zap}/>
        for cell in 0..full_charge { <span class.full={cell < play.week.charge}></span> }
      </div>
    }
    <div class="tools">
      <button class="small" aria-label="How to play" on.click={@wants_guide = true}>
        <Icon name={icons.book_open}/><span class="wide-only">"How to play"</span>
      </button>
      <button
        class="small"
        aria-label="No. {play.house}: change household"
        on.click={@is_moving = true}
      >
        <Icon name={icons.house}/>"No. {play.house}"
      </button>
    </div>
  </header>
  if @wants_guide { <Guide on.close={@wants_guide = false}/> }
  if @is_moving { <NewHome on.close={@is_moving = false}/> }
}
