// A family's first screen.
import ../../src/families
import ./family_form { Introduction }
import ./layout { Shell }

view HomeScreen() at "/" in Shell {
  live family = await Server.families.mine()

  if @family is some(details) { <h1>"The {details.name} family"</h1> } else { <Introduction/> }
}
