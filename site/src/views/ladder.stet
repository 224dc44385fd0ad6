// One fee, drawn as steps up the line. Each step begins where the highest one below it ended.
import ../rules/company
import ../rules/money { whole }
import ../rules/network { Network }
import ../rules/person { Id }
import ../rules/split { Split }
import ../text/words
import ./parts { percent_of }

pub view Ladder(network: Network, line: List<Id>, split: Split) {
  highest = split.highest_rate()

  <ol class="ladder bare">
    <li data-role="company">
      <Step
        name={company.name}
        why="keeps the other {words.percent(whole - highest)}"
        kobo={split.company}
        from={highest}
        width={whole - highest}
      />
    </li>
    for at in reverse 0..line.size key line[at] {
      (member, share) = (network.person(line[at]), split.shares[at])
      <li data-role={member.role}>
        <Step
          name={member.name}
          why={words.gap(share.rate, share.paid_below)}
          kobo={share.kobo}
          from={min(share.rate, share.paid_below)}
          width={share.gap()}
        />
      </li>
    }
  </ol>
}

view Step(name: Str, why: Str, kobo: Int, from: Int, width: Int) {
  <span><strong>{name}</strong>" "<small>{why}</small></span>
  <span class="share">{words.naira(kobo)}</span>
  <span class="track" aria-hidden="true">
    <span style.left="{percent_of(from, whole)}%" style.width="{percent_of(width, whole)}%"></span>
  </span>
}
