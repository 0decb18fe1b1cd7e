import calls { ExportCall }
import test_tabs
import server/scenarios { anonymous, wait }
import ./account { joined, signed_in }
import ./main { play }
import ./moderation
import ./png { png_of }
import ./samples { as_seen, board, march }
import ./surveys

with scenarios

pub fn tagged_png() -> List<u8> {
  png_of([("IHDR", "size"), ("eXIf", "my home"), ("IDAT", "pixels"), ("IEND", "")])
}

pub fn uploading(id: Str, bytes: [u8]) -> ExportCall<()> {
  Server.renders.add(id, calls.Upload {
    client_file_name: "top.png",
    client_content_type: "image/png",
    bytes,
  })
}

test "a render is shown to just those who may see its keyboard, without its metadata" {
  play(() => {
    (dee, bo) = (joined("dee"), joined("bo"))
    id = dee.send(Server.designs.add(board()))
    dee.send(uploading(id, tagged_png()))
    render_id = dee.send(Server.surveys.one(id)).render_ids[0]
    public: Text = "/renders/{id}/{render_id}"
    restricted: Text = "/restricted-renders/{id}/{render_id}"
    expect dee.get(restricted).status() == 200
    expect bo.get(restricted).status() == 404 and anonymous().get(public).status() == 404

    dee.send(Server.designs.open(id, as_seen(dee, id), march(9)))
    expect anonymous().get(public).contains("pixels")
      and not anonymous().get(public).contains("my home")

    signed_in("admin").send(Server.moderation.set_hidden(id, true))
    expect bo.get(restricted).status() == 404 and anonymous().get(public).status() == 404
  })
}

test "only the designer changes the renders, and only in a draft" {
  play(() => {
    (dee, bo) = (joined("dee"), joined("bo"))
    id = dee.send(Server.designs.add(board()))
    dee.send(uploading(id, tagged_png()))
    removing = Server.renders.remove(id, dee.send(Server.surveys.one(id)).render_ids[0])
    changes = [removing, uploading(id, tagged_png())]
    for call in changes { expect bo.send(call) fails e and e.kind is :not_found }

    dee.send(Server.designs.open(id, as_seen(dee, id), march(9)))
    for call in changes {
      expect dee.send(call) fails e and e.message.contains("already opened")
    }
  })
}

test "a draft takes six PNGs, and nothing else" {
  play(() => {
    dee = joined("dee")
    id = dee.send(Server.designs.add(board()))
    expect dee.send(uploading(id, "<svg/>")) fails e and e.message == "Choose a PNG file."
    for _ in 0..6 { dee.send(uploading(id, tagged_png())) }
    expect dee.send(uploading(id, tagged_png())) fails e and e.message.contains("room for 6")
  })
}

test "a render that's added while the designer is confirming isn't published unseen"
    with test_tabs {
  play(() => {
    dee = joined("dee")
    id = dee.send(Server.designs.add(board()))
    tab = dee.open_tab("/ic/{id}")
    tab.click("Open for answers")
    dee.send(uploading(id, tagged_png()))
    wait(2s)
    tab.click("Open it")
    expect anonymous().send(Server.surveys.one(id)) fails e and e.kind is :not_found
  })
}
