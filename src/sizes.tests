import server/scenarios { anonymous }
import ./account { joined }
import ./main { play }

test "the size list starts empty, and a visitor can't read it" with scenarios {
  play(() => {
    expect joined("ann").send(Server.sizes.list()).is_empty()
    expect anonymous().send(Server.sizes.list()) fails e and e.kind is :signed_out
  })
}
