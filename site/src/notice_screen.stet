// The published notice, which needs no account.
import icons { Icon }
import locale
import ../../src/notice { Published }
import ./layout { Shell }
import ./terms { TermsText }

view CurrentNotice() at "/notice" in Shell {
  live published = await Server.notice.current()

  <title>"Privacy notice"</title>
  if @published is some(published) { <Notice published={published}/> } else { <NoNotice/> }
}

pub view NoNotice() {
  <div class="empty">
    <Icon name={icons.scroll_text}/>
    <h2>"No notice has been published yet"</h2>
    <p>"Until there is one, nobody is asked to agree to anything."</p>
  </div>
}

view Notice(published: Published) {
  <hgroup>
    <h1>{published.wording.opening.title}</h1>
    <p>
      "Version {published.entry.number}, published {locale.moment_date(published.entry.published_at)}"
    </p>
  </hgroup>
  <p class="written">{published.wording.opening.introduction}</p>
  for purpose in published.wording.purposes {
    <article class="card stack purpose">
      <h2>{purpose.terms.title}</h2>
      <TermsText terms={purpose.terms}/>
    </article>
  }
}
