// Some allowed time, split among the teams that used it. It's drawn as a bar, and given in words.
import ../rules/teams { Team }
import ../wording
import ./scale { percent }

// `parts` has each team's minutes, in the teams' usual order.
pub view TimeSplit(parts: List<Int>) {
  users = Team.all.filter(team => parts[Int(team)] > 0)

  <div class="split-bar" aria-hidden="true">
    for team in users {
      <span class="by-{team.name}" style.width="{percent(parts[Int(team)], parts.sum())}%"></span>
    }
  </div>
  <ul class="legend parts" aria-label="Time used by each team">
    for team in users {
      <li>
        <span class="swatch by-{team.name}"></span>"{team.label} {wording.hours(parts[Int(team)])}"
      </li>
    }
  </ul>
}
