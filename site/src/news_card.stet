// What other families have done since the user last cleared this.
import widgets/relative_time { RelativeTime }
import ../../src/news { Headline }
import ./block_views { BlockButton }

pub view NewsCard(headlines: [Headline]) {
  newest = headlines.first() else return

  <div class="card stack news">
    <header class="row">
      <h2>"News"</h2>
      <button
        class="ghost small end"
        aria-label="Clear the news"
        on.click={await Server.news.clear(newest.id)}
      >
        "Clear"
      </button>
    </header>
    <ul class="list">
      for headline in headlines {
        <li>
          <div>
            <a href="/{headline.topic.name}">{headline.text}</a>
            <small><RelativeTime at={headline.at} is_past={true}/></small>
          </div>
          if not headline.sender.is_blocked {
            <BlockButton
              family_id={headline.sender.id}
              name={headline.sender.name}
              is_small={true}
            />
          }
        </li>
      }
    </ul>
  </div>
}
