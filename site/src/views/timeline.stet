// The month's volume day by day. It's also the slider that chooses the date.
import ../rules/figures
import ../state/desk
import ../state/preview
import ../text/words
import ./parts { percent_of }

pub view Timeline() {
  live dates = desk.month.first_day().through(desk.month.last_day())
  live days = figures.daily_volumes(preview.payout, @dates, desk.selected)
  live busiest = @days.map(day => day.volume).max() else 0
  live transfer_days = @dates.filter(date => not figures.moved_on(preview.network, date).is_empty())

  <div class="timeline" style.--days={@dates.size}>
    <div class="caption">
      <label>
        "Transfers start on" <input type="date" value={desk.day} on.change={desk.go_to(value)}/>
      </label>
      <p class="key" aria-hidden="true">
        <span class="all">"Daily volume"</span>
        if desk.selected is some(id) {
          <span class="branch">"{preview.network.person(id).name}’s part"</span>
        }
        if not @transfer_days.is_empty() { <span class="moved">"Transfer"</span> }
      </p>
    </div>
    <div class="chart">
      <ol aria-hidden="true">
        for day in @days {
          <li
            class.chosen={day.date == desk.day}
            class.later={day.date >= desk.day}
            class.has-transfer={@transfer_days.has(day.date)}
          >
            <span class="bars">
              <span class="all" style.height="{percent_of(day.volume, @busiest)}%"></span>
              <span class="branch" style.height="{percent_of(day.branch, @busiest)}%"></span>
            </span>
            <span class="date">{day.date.day}</span>
          </li>
        }
      </ol>
      <input
        type="range"
        aria-label="Day of the month"
        aria-valuetext={words.date(desk.day)}
        min="1"
        max={@dates.size}
        value={Int(desk.day.day)}
        on.input={desk.go_to(desk.day.with_day(value))}
      />
    </div>
  </div>
}
