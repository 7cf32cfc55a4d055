// The buttons that float over the pond.
import icons { Icon }
import ../rules/touch { Tool }
import ./gestures
import ./sound

pub view Tools() {
  <div class="tools">
    <div role="group" aria-label="What a touch does">
      for tool in Tool.all {
        <button aria-pressed={tool == gestures.tool} on.click={gestures.pick_tool(tool)}>
          match tool {
            :nudge => <Icon name={icons.pointer}/>
            :splash => <Icon name={icons.droplets}/>
            :dunk => <Icon name={icons.arrow_down_to_line}/>
          }
          {tool.label}
        </button>
      }
    </div>
    <p>{gestures.tool.hint}</p>
  </div>
  <button class="sound" aria-label="Sound" aria-pressed={sound.is_on} on.click={sound.toggle()}>
    if sound.is_on { <Icon name={icons.volume_2}/> } else { <Icon name={icons.volume_x}/> }
  </button>
}
