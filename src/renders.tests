import test_tabs { css }
import server/scenarios { anonymous, wait }
import ./account { joined }
import ./helpers/actions { as_seen, set_hidden, uploading }
import ./helpers/pngs { exif_of, png_of, png_of_size, png_with_exif, tagged_png }
import ./helpers/samples { board, march }
import ./main { play }
import ./surveys

with scenarios

test "a render is shown to just those who may see its keyboard, without its metadata" {
  play(() => {
    (dee, bo) = (joined("dee"), joined("bo"))
    id = dee.send(Server.designs.add(board()))
    dee.send(uploading(id, tagged_png()))
    render_id = dee.send(Server.surveys.one(id)).render_ids[0]
    public: Text = "/renders/{id}/{render_id}"
    restricted: Text = "/restricted-renders/{id}/{render_id}"
    expect dee.get(restricted).status() == 200
    expect bo.get(restricted).status() == 404 and anonymous().get(public).status() == 404

    dee.send(Server.designs.open(id, as_seen(dee, id), march(9)))
    expect anonymous().get(public).contains("pixels")
      and not anonymous().get(public).contains("my home")

    set_hidden(id, true)
    expect bo.get(restricted).status() == 404 and anonymous().get(public).status() == 404
  })
}

test "only the designer changes the renders, and only in a draft" {
  play(() => {
    (dee, bo) = (joined("dee"), joined("bo"))
    id = dee.send(Server.designs.add(board()))
    dee.send(uploading(id, tagged_png()))
    removing = Server.renders.remove(id, dee.send(Server.surveys.one(id)).render_ids[0])
    changes = [removing, uploading(id, tagged_png())]
    for call in changes { expect bo.send(call) fails e and e.kind is :not_found }

    dee.send(Server.designs.open(id, as_seen(dee, id), march(9)))
    for call in changes {
      expect dee.send(call) fails e and e.message.contains("already opened")
    }
  })
}

test "a draft takes six PNGs, and nothing else" {
  play(() => {
    dee = joined("dee")
    id = dee.send(Server.designs.add(board()))
    expect dee.send(uploading(id, "<svg/>")) fails e and e.message == "Choose a PNG file."
    for _ in 0..6 { dee.send(uploading(id, tagged_png())) }
    expect dee.send(uploading(id, tagged_png())) fails e and e.message.contains("room for 6")
  })
}

test "a PNG of 10,000,000 bytes is accepted, and one that's a byte longer isn't" {
  set_time_limit(2m)
  play(() => {
    dee = joined("dee")
    id = dee.send(Server.designs.add(board()))
    dee.send(uploading(id, png_of_size(10_000_000)))
    kept = dee.send(Server.surveys.one(id)).render_ids
    expect dee.send(uploading(id, png_of_size(10_000_001))) fails e
      and e.message.contains("too large")
    expect kept.size == 1 and dee.send(Server.surveys.one(id)).render_ids == kept
  })
}

test "a render that's added while the designer is confirming isn't published unseen"
    with test_tabs {
  play(() => {
    dee = joined("dee")
    id = dee.send(Server.designs.add(board()))
    tab = dee.open_tab("/ic/{id}")
    tab.click("Open for answers")
    dee.send(uploading(id, tagged_png()))
    wait(2s)
    tab.click("Open it")
    expect anonymous().send(Server.surveys.one(id)) fails e and e.kind is :not_found
  })
}

const turned = "This PNG is tagged as rotated or flipped. Save it the right way up, without the tag, and add it again."

test "a PNG that's tagged as rotated is refused with the reason, and the draft is unchanged"
    with test_tabs {
  play(() => {
    dee = joined("dee")
    id = dee.send(Server.designs.add(board()))
    draft = dee.send(Server.surveys.one(id))
    for orientation in 2..=8 {
      for is_big_endian in [false, true] {
        file = png_with_exif(exif_of([(274, orientation)], is_big_endian))
        expect dee.send(uploading(id, file)) fails e and e.message == turned
      }
    }

    tab = dee.open_tab("/ic/{id}")
    tab.add_file("side.png", "image/png", png_with_exif(exif_of([(274, 6)], true)))
    tab.drop_files(css(".uploader"), ["side.png"])
    wait(5s)
    expect tab.has_text(css(".uploader"), turned) and dee.send(Server.surveys.one(id)) == draft
  })
}

test "one whose Orientation is 1, missing or unreadable is served with no Exif" {
  file = each(
    png_with_exif(exif_of([(274, 1)], false)),
    png_with_exif(exif_of([(274, 1)], true)),
    png_of([("IHDR", "size"), ("IDAT", "pixels"), ("IEND", "")]),
    png_with_exif("my home"),
  )

  play(() => {
    dee = joined("dee")
    id = dee.send(Server.designs.add(board()))
    dee.send(uploading(id, file))
    served = dee.get("/restricted-renders/{id}/{dee.send(Server.surveys.one(id)).render_ids[0]}")
    expect served.contains("pixels") and not served.contains("eXIf")
  })
}

type OtherTag = u16 where it != 274
type Gap = Int where 0 <= it <= 300

test "wherever its tag is, a PNG is accepted exactly when losing that wouldn't turn it" (
  earlier_tags: List<OtherTag>,
  later_tags: List<OtherTag>,
  gap: Gap,
) {
  (is_big_endian, is_after_pixels) = (each(false, true), each(false, true))
  play(() => {
    dee = joined("dee")
    id = dee.send(Server.designs.add(board()))
    for orientation in [0, 1, 2, 3, 4, 5, 6, 7, 8, 9, 0x600] {
      // The other tags have a value that would turn it, if one were taken for Orientation.
      tags = earlier_tags.map(it => Int(it)) + [274] + later_tags.map(it => Int(it))
      entries = tags.map(tag => (tag, if tag == 274 { orientation } else { 6 }))
      file = png_with_exif(exif_of(entries, is_big_endian, gap), is_after_pixels)
      if 2 <= orientation <= 8 {
        expect dee.send(uploading(id, file)) fails e and e.message == turned
      } else {
        dee.send(uploading(id, file))
      }
    }
  })
}
