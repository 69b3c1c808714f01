// A customer's two screens: the questions that need an answer, and all of their choices.
import icons { Icon }
import router
import ../../src/account
import ../../src/choices { Choices }
import ./layout { Shell }
import ./notice_screen { NoNotice }
import ./swaps
import ./topic_card { TopicCard }

view Home() at "/" in Shell {
  live profile = await Server.account.profile()
  live mine = await Server.choices.mine()

  task open_editors_work {
    run while @profile?.is_editor == true

    router.replace("/coverage")
  }

  <title>"Questions for you"</title>
  if @mine is some(mine) { <Questions mine={mine}/> } else { <NoNotice/> }
}

view Questions(mine: Choices) {
  // A question stays once it's answered, to show its receipt, and so that the next doesn't slide
  // under the pointer.
  var answered_here = Set<Text>()
  live shown = mine.topics.filter(
    it => it.standing.needs_answer() or @answered_here.has(it.question.purpose_id)
  )
  live open_count = mine.topics.count(it => it.standing.needs_answer())
  live settled_count = mine.topics.size - @shown.size

  <swaps.WatchWordings mine={mine} shown={@shown}/>
  if @shown.is_empty() {
    <UpToDate mine={mine}/>
    return
  }

  <div class="stack reading-column">
    <h1>
      if @open_count == 0 {
        "That's everything"
      } else {
        "{@open_count.with_noun("question", "questions")} for you"
      }
    </h1>
    <NoticeOpening mine={mine}/>
    if @settled_count > 0 {
      <p class="alert">
        <span>
          "We've left out {@settled_count.with_noun("purpose", "purposes")} where your answer still stands. "
          <a href="/choices">"See all your choices"</a>
        </span>
      </p>
    }
    for topic in @shown key topic.question.purpose_id {
      <TopicCard topic={topic} on.answer={_ = @answered_here.add(topic.question.purpose_id)}/>
    }
  </div>
}

view UpToDate(mine: Choices) {
  live agreed_count = mine.topics.count(it => it.standing is :covered)

  <div class="empty">
    <Icon name={icons.circle_check_big}/>
    <h1>"You're up to date"</h1>
    <p>"You agree to {@agreed_count} of {mine.topics.size.with_noun("purpose", "purposes")}."</p>
    <p>"We'll ask again only if there's a new one, or one that you agreed to asks for more."</p>
    <a class="button" href="/choices">"See or change your choices"</a>
  </div>
}

view ChoicesScreen() at "/choices" in Shell {
  live mine = await Server.choices.mine()

  <title>"Your choices"</title>
  if @mine is some(mine) {
    <swaps.WatchWordings mine={mine} shown={mine.topics}/>
    <div class="stack reading-column">
      <h1>"Your choices"</h1>
      <NoticeOpening mine={mine}/>
      for topic in mine.topics key topic.question.purpose_id { <TopicCard topic={topic}/> }
    </div>
  } else {
    <NoNotice/>
  }
}

view NoticeOpening(mine: Choices) {
  <a href="/notice/{mine.version}">"{mine.opening.title}, version {mine.version}"</a>
  <p class="written">{mine.opening.introduction}</p>
}
