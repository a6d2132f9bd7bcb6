// Tells someone who is looking back at a cup's earlier race that the latest one needs them.

// `children` go between the news and the button.
pub view ReturnNotice(news: Str, round: Int, children: view(), on.back) {
  <div class="card row return-notice">
    <strong role="status">{news}</strong>
    children()
    <button class="primary" on.click={on.back()}>"Back to race {round + 1}"</button>
  </div>
}
