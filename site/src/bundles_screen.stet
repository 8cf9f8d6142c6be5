// The bundles that a family has to pass on, those that are coming, and those that are done.
import ../../share/calendar { Month }
import ../../src/bundles { ShownBundle }
import ../../src/children
import ./bundle_card { BundleCard }
import ./layout { Shell }

view BundlesScreen() at "/bundles" in Shell {
  live all = await Server.bundles.list()
  live today = await Server.children.this_month()
  live open = @all.filter(bundle => not is_done(bundle))
  live to_give = @open
    .filter(bundle => bundle.is_ours_to_give)
    .sorted_by(bundle => (bundle.outgrown is none, bundle.outgrown else 0))
  live coming =
    @open.filter(bundle => not bundle.is_ours_to_give).sorted_by(bundle => bundle.needed else 0)
  live done = @all.filter(is_done)

  <title>"Bundles"</title>
  <hgroup>
    <h1>"Bundles"</h1>
    <p>"A bundle is one child's clothes in one size, on their way to one family."</p>
  </hgroup>
  <div class="columns halves">
    <div class="stack to-give">
      <h2>"To pass on"</h2>
      if @to_give.is_empty() {
        <div class="empty">
          <p>
            "When a partner's child needs a size that yours is outgrowing, you can promise it to them."
          </p>
          <a class="button" href="/partners">"See your partners"</a>
        </div>
      }
      <BundleList bundles={@to_give} today={@today}/>
    </div>
    <div class="stack coming">
      <h2>"Coming to you"</h2>
      if @coming.is_empty() {
        <p class="empty">"What your partners promise you will show here."</p>
      }
      <BundleList bundles={@coming} today={@today}/>
    </div>
  </div>
  if not @done.is_empty() {
    <div class="stack done">
      <h2 class="group-heading">"Handed down"</h2>
      <BundleList bundles={@done} today={@today}/>
    </div>
  }
}

// Whether there's nothing more for this family to do or wait for.
fn is_done(bundle: ShownBundle) -> Bool {
  stage = bundle.handover.stage
  stage is :arrived or (stage is :passed_on and bundle.is_ours_to_give)
}

view BundleList(bundles: [ShownBundle], today: Month) {
  if bundles.is_empty() { return }
  <ul class="bundles">
    for bundle in bundles key (bundle.handover.child_id, bundle.handover.size_id) {
      <BundleCard bundle={bundle} today={today}/>
    }
  </ul>
}
