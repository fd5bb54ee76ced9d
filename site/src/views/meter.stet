// A share, drawn as a bar that's partly filled.
import ./scale { percent }

pub view Meter(part: Int, whole: Int) {
  <span class="share-meter"><span style.width="{percent(part, whole)}%"></span></span>
}
