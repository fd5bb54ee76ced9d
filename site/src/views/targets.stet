// The promised times. Changing one measures the same histories against it.
import ../dashboard
import ../rules/ticket { Priority }

pub view TargetPicker() {
  <div class="targets" role="group" aria-labelledby="targets-title">
    <p id="targets-title">
      "Working hours allowed for a reply"
      <small class="fine-print">" Change one to see what it would have meant."</small>
    </p>
    for priority in Priority.all {
      <label>
        {priority.label}
        <select
          value={dashboard.targets.hours(priority)}
          on.change={dashboard.choose_target(priority, value)}
        >
          for hours in [1, 2, 3, 4, 6, 8, 12, 16, 24] {
            <option value="{hours}">"{hours}h"</option>
          }
        </select>
      </label>
    }
  </div>
}
