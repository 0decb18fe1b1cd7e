import server/scenarios { anonymous }
import ./account { joined }
import ./main { play }
import ./samples { board }

test "any member can propose a keyboard, but a visitor can't" with scenarios {
  play(() => {
    expect not joined("dee").send(Server.designs.add(board())).is_empty()
    expect anonymous().send(Server.designs.add(board())) fails e and e.kind is :signed_out
  })
}
