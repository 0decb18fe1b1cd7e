// A keyboard's renders, or its drawing if it has none.
import icons { Icon }
import uploads
import extra/zoomable { Zoomable }
import ../../src/renders
import ../../src/surveys { Listing }
import ./keyboard { Keyboard }

pub view Gallery(listing: Listing) {
  if listing.render_ids.is_empty() {
    <Keyboard form_factor={listing.proposal.form_factor} colorway={listing.proposal.colorway}/>
  } else {
    <Renders listing={listing}/>
  }
  if listing.phase is :draft { <RenderUploader id={listing.id}/> }
}

view Renders(listing: Listing) {
  var chosen: Size = 0

  // The one that was chosen may have been removed since.
  live shown = min(@chosen, max(listing.render_ids.size, 1) - 1)

  render_id = listing.render_ids.get(@shown) else return

  <div class="stage">
    <Zoomable
      label="Renders"
      fills={true}
      index={@shown}
      count={listing.render_ids.size}
      on.swipe={@chosen = value}
    >
      <img
        src={address_of(listing, render_id)}
        alt="Render {@shown + 1} of {listing.proposal.name}"
      />
    </Zoomable>
  </div>
  <div class="row">
    for i, id in listing.render_ids key id {
      <button
        class="plain thumbnail"
        aria-label="Show render {i + 1}"
        aria-pressed={i == @shown}
        on.click={@chosen = i}
      >
        <img src={address_of(listing, id)} alt="" loading="lazy"/>
      </button>
    }
    if listing.phase is :draft {
      <button class="ghost end" on.click={await Server.renders.remove(listing.id, render_id)}>
        "Remove this render"
      </button>
    }
  </div>
}

fn address_of(listing: Listing, render_id: Str) -> Url {
  if listing.phase is :draft or listing.is_hidden {
    "/restricted-renders/{listing.id}/{render_id}"
  } else {
    "/renders/{listing.id}/{render_id}"
  }
}

view RenderUploader(id: Text) {
  action upload(file: File) {
    overlap if running

    _ = await uploads.send(file, () => await Server.renders.add(id, file), group: id)
  }

  <uploads.DropZone class="empty uploader" on.files={for file in value { upload(file) }}>
    <p>
      "Have renders? Drop up to six PNGs here, of at most 10 MB each, and they'll take the drawing's place on this page."
    </p>
    <uploads.FileButton accept="image/png" on.files={for file in value { upload(file) }}>
      <Icon name={icons.image_plus}/>
      "Add renders"
    </uploads.FileButton>
    <uploads.UploadList group={id}/>
  </uploads.DropZone>
}
