// The questions, feedback and news under an interest check.
import avatar { Avatar }
import widgets/dialog
import widgets/relative_time { RelativeTime }
import ../../src/discussion { ShownPost, Thread }
import ./sign_in { SignInButton }

pub view Discussion(id: Text, thread: Thread, edit cursor: Text, is_signed_in: Bool) {
  <div class="stack discussion" tabindex="-1">
    <h2>"Discussion"</h2>
    if is_signed_in {
      <PostForm id={id} on.posted={@cursor = ""}/>
    } else {
      <div><SignInButton>"Sign in to post"</SignInButton></div>
    }
    if thread.posts.is_empty() { <p class="muted">"There are no posts here yet."</p> }
    for post in thread.posts { <PostRow id={id} post={post}/> }
    <div class="row">
      if not @cursor.is_empty() { <button on.click={@cursor = ""}>"Newest posts"</button> }
      if thread.older is some(older) { <button on.click={@cursor = older}>"Older posts"</button> }
    </div>
  </div>
}

view PostForm(id: Text, on.posted) {
  <form
    on.submit={
      await Server.discussion.post(id, form)
      form.reset()
      on.posted()
    }
  >
    <div>
      <textarea
        name="text"
        aria-label="Your post"
        placeholder="Questions, feedback or news"
        required
      ></textarea>
    </div>
    <div class="row">
      <small class="muted">"Anyone can read this, so leave your limit out of it."</small>
      <button class="end">"Post"</button>
    </div>
  </form>
}

view PostRow(id: Text, post: ShownPost) {
  <article class="post">
    <Avatar name={post.author}/>
    <div>
      <div class="row">
        <strong>{post.author}</strong>
        if post.is_by_designer { <span class="badge primary">"Designer"</span> }
        <small class="muted"><RelativeTime at={post.posted_at} is_past={true}/></small>
        if post.may_remove {
          <button
            class="ghost small end"
            aria-label="Remove {post.author}'s post"
            on.click={
              if await dialog.confirm(
                "Remove this post?",
                accept: "Remove it",
                is_destructive: true,
              ) {
                await Server.discussion.remove(id, post.id)
              }
            }
          >
            "Remove"
          </button>
        }
      </div>
      <p>{post.text.trim()}</p>
    </div>
  </article>
}
