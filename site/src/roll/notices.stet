// What the page says when something that's being followed comes to an end.
import ../session
import ./watch { News }

fn in_words(news: News) -> Text {
  match news {
    :broken_up(rhythm) => "{session.watch.names.of(:company(rhythm))} has broken up"
    :fish_caught => "Your fish was caught"
  }
}

// A screen reader hears only of changes to a region that's already there, so this is always drawn.
pub view Notices(...div) {
  <div role="status" aria-atomic="false" ...>
    for notice in session.watch.notices key (notice.at, notice.news) {
      <p>{in_words(notice.news)}</p>
    }
  </div>
}
