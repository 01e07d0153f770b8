// The words and figures that are laid over the picture.
import icons { Icon }
import widgets/floating
import ./report { Report }

const air_legend =
  "Blue air is damp, and slows the drying. Drops turn red as they near the limit and shatter."

// A phone that's short or on its side only has room for the standing, so there the entries are
// behind a button.
pub view Journal(report: Report, shows_air: Bool) {
  <aside class="journal glass">
    <h1>"The Waterfall That Vanishes"</h1>
    <Entries report={report} shows_air={shows_air}/>
    <div class="standing">
      <h2>{report.challenge.title}</h2>
      <p class="score">
        <span>"{report.blooming()} of {report.challenge.wanted().size} in bloom"</span>
        <span>"{report.ledges_left.with_noun("ledge", "ledges")} left"</span>
      </p>
      if report.countdown.is_won() {
        <p class="countdown">"Won"</p>
      } else if report.countdown.seconds_left() is some(seconds) {
        <p class="countdown" role="timer">"Win in {seconds} s"</p>
      }
    </div>
    <More><Entries report={report} shows_air={shows_air}/></More>
  </aside>
}

// It blocks the page while it's open, so the press that closes it does nothing else.
view More(children: view()) {
  var is_open = false

  <div class="more" on.keydown={if event.key is "Escape" | "Tab" { @is_open = false }}>
    <button
      class="ghost icon"
      aria-label="Journal"
      aria-expanded={@is_open}
      on.click={@is_open = not @is_open}
    >
      <Icon name={icons.book_open}/>
    </button>
    if @is_open {
      <floating.Panel
        id="entries"
        anchor={floating.element_before("entries")}
        placement={floating.Placement { side: :right, gap: 6, window_padding: 2 }}
        popup_class="entries"
        blocks_page={true}
        on.dismiss={@is_open = false}
      >
        <div role="dialog" aria-label="Advice and figures">children()</div>
      </floating.Panel>
    }
  </div>
}

view Entries(report: Report, shows_air: Bool) {
  balance = report.balance

  <p class="advice" role="status">
    {if shows_air { air_legend } else { report.advice() }}
  </p>
  <dl class="balance">
    <Amount label="Falling" deciliters={balance.falling}/>
    <Amount label="Vapor" deciliters={balance.vapor}/>
    <Amount label="Delivered" deciliters={balance.delivered}/>
    <Amount label="River" deciliters={balance.supplied}/>
  </dl>
}

view Amount(label: Str, deciliters: Int) {
  <div><dt>{label}</dt><dd>"{(deciliters / 10).with_commas()}.{deciliters % 10} L"</dd></div>
}

// Each garden's name, over a gauge of how much of its thirst is being met. Those that a
// challenge wants have a star.
pub view Signposts(report: Report) {
  <ul class="signposts">
    for plot in report.plots {
      is_starred = report.challenge != :free_play and report.challenge.wants(plot.garden)
      <li class.blooming={plot.is_in_bloom} class.wanted={is_starred}>
        {plot.garden.title}
        <div
          role="meter"
          aria-label="Water for the {plot.garden.name}"
          aria-valuenow={plot.watered}
        >
          <div style.width="{plot.watered}%"></div>
        </div>
        if is_starred {
          <span class="star" role="img" aria-label="Wanted"><Icon name={icons.star}/></span>
        }
      </li>
    }
  </ul>
}
