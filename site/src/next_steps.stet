// What's waiting for a family, at the top of the home screen.
import icons { Icon }
import ../../share/calendar { Month }
import ../../src/bundles { ShownBundle }
import ../../src/partners { Connection }
import ./bundle_timing { is_ready }

pub view NextSteps(
  connections: [Connection],
  all_bundles: [ShownBundle],
  new_matches: Int,
  today: Month,
) {
  live requests = connections.count(it => it.tie.standing is :they_asked)
  live to_pass_on = all_bundles.count(
    it => it.is_ours_to_give and it.handover.stage is :promised and is_ready(it, today)
  )
  live on_the_way =
    all_bundles.count(it => not it.is_ours_to_give and it.handover.stage is :passed_on)

  <div class="next-steps">
    <Step to="/partners" count={@requests} one="request to answer" many="requests to answer"/>
    <Step
      to="/bundles"
      count={@to_pass_on}
      one="bundle ready to pass on"
      many="bundles ready to pass on"
    />
    <Step
      to="/bundles"
      count={@on_the_way}
      one="bundle on its way to you"
      many="bundles on their way to you"
    />
    <Step
      to="/partners"
      count={sizes_to_promise(connections)}
      one="size you could promise"
      many="sizes you could promise"
    />
    <Step
      to="/matches"
      count={new_matches}
      one="family you could ask"
      many="families you could ask"
    />
  </div>
}

// A size counts once, however many partners would like it.
fn sizes_to_promise(connections: [Connection]) -> Int {
  pairs = connections.filter(it => it.tie.standing is :partners).flat_map(it => it.family.matches)
  open = pairs.filter(pair => pair.is_ours_to_give and pair.stage is none)
  Set.of(open.map(pair => (pair.giver.id, pair.size_id))).size
}

view Step(to: Href, count: Int, one: Str, many: Str) {
  if count > 0 {
    <a class="next-step" href={to}>
      <strong>"{count}"</strong>
      <span>" {if count == 1 { one } else { many }}"</span>
      <Icon name={icons.chevron_right}/>
    </a>
  }
}
