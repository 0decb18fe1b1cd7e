import test_tabs { css, open_tab }
import server/scenarios { anonymous, becomes_true, wait }
import ./account { joined }
import ./designs
import ./helpers/samples { board }
import ./helpers/stages { opened }
import ./main { play }
import ./people { invited }

with scenarios

test "a member asks, and sees the designer's reply arrive" with test_tabs {
  play(() => {
    dee = joined("dee")
    id = opened(dee)
    tab = joined("ann").open_tab("/ic/{id}")
    tab.type("Your post", "Will there be ISO?")
    tab.click("Post")
    dee.send(Server.discussion.post(id, "Yes."))
    expect becomes_true(5s, () => tab.texts(css(".post p")) == ["Yes.", "Will there be ISO?"])
    expect tab.texts(css(".post:has(.badge) strong")) == ["dee"]
      and tab.count(css(".post button")) == 1

    wait(1s)
    tab.click("Remove ann's post")
    tab.click("Remove it")
    expect tab.texts(css(".post p")) == ["Yes."]
  })
}

test "staff can remove anyone's post, but the designer can't" {
  play(() => {
    (dee, ann, (moderator, _)) = (joined("dee"), joined("ann"), invited("mo", :staff))
    id = opened(dee)
    ann.send(Server.discussion.post(id, "Too heavy."))
    removing = Server.discussion.remove(id, dee.send(Server.discussion.thread(id, "")).posts[0].id)
    expect dee.send(removing) fails e and e.message == "That isn't your post."
    moderator.send(removing)
    expect ann.send(Server.discussion.thread(id, "")).posts.is_empty()
  })
}

test "a visitor can't post, and a draft has no discussion" {
  play(() => {
    dee = joined("dee")
    expect anonymous().send(Server.discussion.post(opened(dee), "Hi")) fails e
      and e.kind is :signed_out
    posting = Server.discussion.post(dee.send(Server.designs.add(board())), "Hi")
    expect dee.send(posting) fails e and e.kind is :invalid
    expect joined("ann").send(posting) fails e and e.kind is :not_found
  })
}

test "a long discussion goes on over another page, and has only its own posts" with test_tabs {
  play(() => {
    dee = joined("dee")
    (other, id) = (opened(dee), opened(dee))
    dee.send(Server.discussion.post(other, "Elsewhere"))
    for number in 1..=32 { dee.send(Server.discussion.post(id, "Update {number}")) }

    tab = open_tab("/ic/{id}")
    expect tab.count(css(".post")) == 30
    tab.click("Older posts")
    expect tab.texts(css(".post p")) == ["Update 2", "Update 1"]
  })
}

test "a member may post 200 times a day, over all the discussions" {
  play(() => {
    (dee, ann) = (joined("dee"), joined("ann"))
    ids = [opened(dee), opened(dee)]
    for number in 0..200 {
      dee.send(Server.discussion.post(ids[number % 2], "Update {number}"))
    }

    one_more = Server.discussion.post(ids[0], "One more")
    expect dee.send(one_more) fails e and e.message.contains("200")
    ann.send(one_more)

    wait(14h)
    expect dee.send(one_more) fails e and e.message.contains("200")
    wait(1h)
    dee.send(one_more)
  })
}
