// The published notice and its history, which need no account.
import icons { Icon }
import locale
import widgets/tabs
import ../../share/changes
import ../../share/wording { Wording }
import ../../src/notice { HistoryEntry, Published }
import ./change_card { ChangeCard, OpeningChange }
import ./layout { Shell }
import ./terms { TermsText }

view CurrentNotice() at "/notice" in Shell {
  live published = await Server.notice.current()
  live history = await Server.notice.history()

  <title>"Privacy notice"</title>
  if @published is some(published) {
    <Notice published={published} history={@history} key={published.entry.number}/>
  } else {
    <NoNotice/>
  }
}

view NumberedNotice(number: Int) at "/notice/{number}" in Shell {
  live published = await Server.notice.numbered(number)
  live history = await Server.notice.history()

  <title>"Privacy notice, version {number}"</title>
  <Notice published={@published} history={@history}/>
}

pub view NoNotice() {
  <div class="empty">
    <Icon name={icons.scroll_text}/>
    <h2>"No notice has been published yet"</h2>
    <p>"Until there is one, nobody is asked to agree to anything."</p>
  </div>
}

table Reading | label: Str {
  wording     | "Wording"
  changes     | "What changed"
}

view Notice(published: Published, history: [HistoryEntry]) {
  live entry = published.entry

  <hgroup>
    <h1>{published.wording.opening.title}</h1>
    <p>"Version {@entry.number}, published {locale.moment_date(@entry.published_at)}"</p>
  </hgroup>
  if not published.is_current {
    <p class="alert warning">
      <span>"This version has been replaced. " <a href="/notice">"Read the current one"</a></span>
    </p>
  }
  <div class="with-aside">
    <div class="stack">
      if published.before is some(before) {
        <Readings before={before} wording={published.wording}/>
      } else {
        <FullText wording={published.wording}/>
      }
    </div>
    <History entries={history} shown={@entry.number}/>
  </div>
}

view Readings(before: Wording, wording: Wording) {
  var reading = Reading.wording

  <tabs.Tabs
    id="reading"
    aria-label="Show"
    items={Reading.all}
    selected={@reading}
    on.select={@reading = value}
  >
    view label(item) { {item.label} }
  </tabs.Tabs>
  <tabs.Panel id="reading" class="stack">
    if @reading is :wording {
      <FullText wording={wording}/>
    } else {
      <OpeningChange before={before.opening} after={wording.opening}/>
      for change in changes.between(before, wording) key change.purpose.id {
        <ChangeCard change={change}/>
      }
    }
  </tabs.Panel>
}

view FullText(wording: Wording) {
  <p class="written">{wording.opening.introduction}</p>
  for purpose in wording.purposes {
    <article class="card stack purpose">
      <h2>{purpose.terms.title}</h2>
      <TermsText terms={purpose.terms}/>
    </article>
  }
}

view History(entries: [HistoryEntry], shown: Int) {
  <aside class="stack">
    <h2>"History"</h2>
    <ol class="history">
      for entry in entries {
        <li class.shown={entry.number == shown}>
          <a href="/notice/{entry.number}">"Version {entry.number}"</a>
          <small class="muted">{locale.moment_date(entry.published_at)}</small>
          <p class="written">{entry.summary}</p>
        </li>
      }
    </ol>
  </aside>
}
