import icons { Icon }
import widgets/tooltips
import ./dashboard
import ./records { InventedRecords, Records }
import ./views/arrivals { Arrivals }
import ./views/backlog { Backlog }
import ./views/handoffs { Handoffs }
import ./views/late_share { LateShare }
import ./views/late_tickets { LateTickets }
import ./views/queue_panel { QueuePanel }
import ./views/targets { TargetPicker }
import ./views/team_hours { TeamHours }
import ./views/ticket_dialog { TicketDialog }
import ./views/topics { Topics }

with Records = InventedRecords {}

view Page() {
  <main class="dashboard">
    <header class="masthead">
      <Icon name={icons.timer}/>
      <hgroup>
        <h1>"Support Backlog and Clocks"</h1>
        <p>"Where an invented e-bike maker missed the replies it promised. Times are in UTC."</p>
      </hgroup>
      <TargetPicker/>
    </header>
    <Arrivals/>
    <Topics/>
    <Backlog/>
    <LateShare/>
    <QueuePanel/>
    <Handoffs/>
    <LateTickets/>
    <TeamHours/>
    if dashboard.opened is some(case) { <TicketDialog case={case}/> }
    <tooltips.Tooltips delay={100ms} popup_class="tip"/>
  </main>
}
