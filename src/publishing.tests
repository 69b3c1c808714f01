import tasks
import test_tabs { css }
import server/scenarios { anonymous }
import ../share/wording { Terms }
import ./draft
import ./helpers {
  add_titled, admin, admins_tab, first_notice, invited, joined, publish_draft, published_months,
  remove_from_draft, reviewed, rewrite, say_no, say_yes, seen_purpose, six_customers,
}
import ./main { play }
import ./notice
import ./story { mail_and_ads }

with scenarios

test "an edit is public only once it's published, and leaves the earlier version alone" {
  play(() => {
    (editor, id) = first_notice()
    rewrite(editor, id, it => { it.months = 24 })
    expect published_months(2) fails e and e.kind is :not_found
    publish_draft(editor)
    expect published_months(1) == 12 and published_months(2) == 24
  })
}

test "a draft that has changed since its review isn't published" {
  play(() => {
    (editor, id) = first_notice()
    rewrite(editor, id, it => { it.months = 6 })
    stale = reviewed(editor)
    rewrite(invited("ed", :editor).0, id, it => { it.months = 600 })
    expect editor.send(Server.publishing.publish(stale, "Shorter.")) fails e
      and e.message.contains("Review it again")
  })
}

test "of two editors who publish at once, only one makes a version" {
  play(() => {
    (editor, id) = first_notice()
    editors = [copy editor, invited("ed", :editor).0]
    rewrite(editor, id, it => { it.months = 6 })
    call = Server.publishing.publish(reviewed(editor), "Shorter.")
    simulate(only: [], () => {
      replies = tasks.map_index(2, i => editors[i].post_call(call))
      expect replies.count(reply => reply.status() == 200) == 1
      expect replies.count(reply => reply.contains("no changes to publish")) == 1
    })

    expect anonymous().send(Server.notice.history()).size == 2
  })
}

test "an edit that races Publish never gets into the version" {
  play(() => {
    ((editor, id), (other, _)) = (first_notice(), invited("ed", :editor))
    rewrite(editor, id, it => { it.months = 6 })
    publishing = Server.publishing.publish(reviewed(editor), "Shorter.")
    shorter = other.send(Server.draft.terms(id))
    widening =
      Server.draft.update_purpose(id, calls.Edit.of(shorter, Terms { ..shorter, months: 600 }))
    simulate(only: [], () => {
      replies = tasks.map_index(2, i => if i == 0 {
        editor.post_call(publishing)
      } else {
        other.post_call(widening)
      })

      is_published = replies[0].status() == 200
      expect is_published or replies[0].contains("Review it again")
      months = anonymous().send(Server.notice.history()).map(it => published_months(it.number))
      expect if is_published { months == [6, 12] } else { months == [12] }
      expect editor.send(Server.draft.terms(id)).months == 600
    })
  })
}

test "there's nothing to publish in an empty draft, or once every change is undone" {
  play(() => {
    expect admin().send(Server.publishing.review()) is none
    (editor, id) = first_notice()
    rewrite(editor, id, it => { it.months = 6 })
    seen = seen_purpose(editor, id)
    if each(false, true) { editor.send(Server.draft.remove_purpose(seen)) }
    editor.send(Server.draft.restore_purpose(seen))
    expect editor.send(Server.publishing.review()) is none
  })
}

test "a purpose that's removed and restored goes back to its place" {
  play(() => {
    (editor, id) = first_notice()
    _ = add_titled(editor, "Surveys")
    publish_draft(editor)
    seen = seen_purpose(editor, id)
    editor.send(Server.draft.remove_purpose(seen))
    editor.send(Server.draft.restore_purpose(seen))
    expect editor.send(Server.publishing.review()) is none
  })
}

type Place = Int where 0 <= it <= 3
type Presses = List<Place> where it.size <= 12

// Each press removes a purpose, or restores it if it's been removed.
test "removals that are all undone, in any order, leave nothing to publish" (presses: Presses) {
  play(() => {
    editor = admin()
    purposes = ["A", "B", "C", "D"].map(title => seen_purpose(editor, add_titled(editor, title)))
    publish_draft(editor)
    var removed = Set<Place>()
    for place in presses {
      if removed.swap_remove(place) {
        editor.send(Server.draft.restore_purpose(purposes[place]))
      } else {
        editor.send(Server.draft.remove_purpose(purposes[place]))
        _ = removed.add(place)
      }
    }

    for place in removed { editor.send(Server.draft.restore_purpose(purposes[place])) }
    expect editor.send(Server.publishing.review()) is none
  })
}

test "a customer can't publish, even with an editor's review" {
  play(() => {
    editor = admin()
    _ = add_titled(editor, "Newsletter")
    expect joined("ann").send(Server.publishing.publish(reviewed(editor), "Mine.")) fails e
      and e.kind is :forbidden
  })
}

// ## Through the page

test "an editor sees whose agreements will end, and then publishes" with test_tabs {
  play(() => {
    (editor, news) = six_customers()
    surveys = editor.send(Server.draft.overview()).changes[1].purpose.id
    rewrite(editor, news, it => { it.months = 1 })
    rewrite(editor, surveys, it => { it.months = 99 })
    _ = add_titled(editor, "Adverts")

    tab = editor.open_tab("/draft")
    tab.click("Review and publish")
    expect tab.texts(css(".purpose .alert")) == [
      "2 agreements will carry forward.",
      "3 agreements will end, and whoever had agreed will be asked again.",
      "Every customer will be asked.",
    ]
    tab.type("Summary of the changes", "We keep surveys for longer.")
    tab.click("Publish")
    expect tab.is_visible("Version 3 is published.")
    expect tab.texts(css(".headline strong")) == ["33%", "0%", "0%"]
  })
}

test "an editor is warned that removing a purpose ends its agreements" with test_tabs {
  play(() => {
    (editor, news) = six_customers()
    remove_from_draft(editor, news)
    tab = editor.open_tab("/draft/publish")
    expect tab.texts(css(".purpose .alert")) == ["2 agreements will end."]
    expect tab.is_visible("Agreements to 1 unchanged purpose will carry forward.")
  })
}

test "a new order alone is published as that, and asks nobody again" with test_tabs {
  play(() => {
    ((mail, ads), ann) = (mail_and_ads(), joined("ann"))
    say_yes(ann, mail)
    say_no(ann, ads)
    admin().send(Server.draft.move_purpose(ads, mail))
    review = admins_tab("/draft/publish")
    expect review.is_visible("Only the order of the purposes has changed.")
    expect review.is_visible("Agreements to 2 unchanged purposes will carry forward.")
    review.type("Summary of the changes", "Ads comes first.")
    review.click("Publish")

    tab = ann.open_tab("/")
    expect tab.is_visible("You're up to date")
    tab.click("Choices")
    expect tab.texts(css(".purpose h2")) == ["Ads", "Mail"]
    expect not tab.screen().contains("worded differently")
  })
}
