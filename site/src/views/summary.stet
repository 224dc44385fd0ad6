// The month, its fees, and where they went.
import icons { Icon }
import ../rules/company
import ../rules/figures
import ../rules/person { Role }
import ../state/desk
import ../state/preview
import ../text/words
import ./parts { percent_of }

data Slice { key role: Text, label: Text, kobo: Int }

pub view Summary() {
  live fees = preview.payout.fees()
  live slices = Role.all.map(role => Slice {
    role: role.name,
    label: role.plural,
    kobo: figures.earned_by(preview.payout, preview.network, role),
  }) + [Slice { role: "company", label: company.name, kobo: preview.payout.company }]

  <section class="summary" aria-label="The month’s fees">
    <div>
      <div class="month">
        <h2>{words.month(desk.month)}</h2>
        <button class="ghost icon small" aria-label="Previous month" on.click={desk.step_month(-1)}>
          <Icon name={icons.chevron_left}/>
        </button>
        <button class="ghost icon small" aria-label="Next month" on.click={desk.step_month(1)}>
          <Icon name={icons.chevron_right}/>
        </button>
      </div>
      <p class="fees">
        <strong>{words.naira(@fees)}</strong>" in fees"
        <ClosedMark/>
      </p>
    </div>
    <div>
      <div class="slices" aria-hidden="true">
        for slice in @slices if slice.kobo > 0 {
          <span data-role={slice.role} style.width="{percent_of(slice.kobo, @fees)}%"></span>
        }
      </div>
      <dl>
        for slice in @slices {
          <div data-role={slice.role}><dt>{slice.label}</dt><dd>{words.naira(slice.kobo)}</dd></div>
        }
      </dl>
    </div>
  </section>
}

pub view ClosedMark() {
  if desk.is_closed {
    <span class="badge primary closed">
      <Icon name={icons.lock}/>if desk.is_cleared { "Closed and cleared" } else { "Closed" }
    </span>
  }
}
