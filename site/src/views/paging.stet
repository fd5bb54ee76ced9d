// The query of a table that follows the period and the topic, and turns back to its first page when
// they change.
import extra/data_table { Query }
import ../dashboard
import ../drags

pub helper period_paging() {
  pub var query = Query { page_size: 10 }

  // The table turns back when its page has no rows, but an abandoned drag would bring them back.
  pub fn change(next: Query) {
    @query = if drags.is_period_unsettled { Query { ..next, page: @query.page } } else { next }
  }

  task show_worst_first {
    restart on drags.settled_days, dashboard.topic

    @query.page = 1
  }
}
