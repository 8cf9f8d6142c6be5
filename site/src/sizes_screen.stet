// The coordinators' size list.
import ../../src/sizes
import ./layout { CoordinatorDesk }

view SizesScreen() at "/sizes" in CoordinatorDesk {
  live all_sizes = await Server.sizes.list()

  <h1>"Size list"</h1>
  <ul class="list">
    for size in @all_sizes { <li>{size.details.label}</li> }
  </ul>
}
