// Says why a flower wasn't floated, beside the button that was pressed.
import ./floating

pub view FullPondNotice() {
  if floating.is_refusing {
    <p role="alert">"The pond is full. Wait for a flower to open."</p>
  }
}
