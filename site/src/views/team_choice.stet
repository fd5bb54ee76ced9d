// The team whose tickets the backlog and the queue show.
import ../dashboard
import ../rules/teams { Team }

pub view TeamPicker() {
  <label class="team-picker">
    "Team"
    <select value={dashboard.team} on.change={dashboard.choose_team(value)}>
      <option value="">"All teams"</option>
      for team in Team.all {
        <option value={team.name}>{team.label}</option>
      }
    </select>
  </label>
}

// A reminder that a panel's figures are for one team.
pub view TeamBadge() {
  if dashboard.team is some(team) { <span class="badge primary">{team.label}</span> }
}
