// The robot's chart, with a divider to drag across it and uncover the real home.
import icons { Icon }
import ./canvas { Canvas }

pub view TwoMaps() {
  var percent_chart = 54

  <div class="maps">
    <Canvas shown={:sea}/>
    <Canvas shown={:atlas}/>
    <div class="uncovered" style.left="{@percent_chart}%"><Canvas id="plan" shown={:plan}/></div>
    <input
      type="range"
      min="0"
      max="100"
      aria-label="Divider between the robot's chart and the floor plan"
      value={edit @percent_chart}
    />
    <span class="grip" style.left="{@percent_chart}%">
      <Icon name={icons.chevrons_left_right}/>
    </span>
  </div>
}
