import test_tabs { css, open_blank_tab }
import server/scenarios { anonymous }
import ./helpers { admin, admins_tab, id_of, joined, sign_in_by_form, signed_in }
import ./main { play }
import ./story { agree_on, mail_and_ads, record_lines, record_tab, refuse_on }

with scenarios

test "editors reach a record from a purpose's list, a receipt and People" with test_tabs {
  play(() => {
    ((mail, _), _, _) = (mail_and_ads(), joined("ann"), joined("bo"))
    agree_on("03-02", "bo", mail)
    (address, link): (Text, Text) =
      each(("/coverage/{mail}", "bo"), ("/receipts/1", "Record of cover"), ("/people", "bo"))
    tab = admins_tab(address)
    tab.click(link)
    expect tab.is_visible("bo (bo@example.com)")
    expect record_lines(tab)
      == ["Mail", "Added in version 1", "From Mar 2", "Receipt No. 000001", "Still covered"]
  })
}

test "a customer opens their own record, whose times are in UTC wherever they are" with test_tabs {
  play(() => {
    ((_, ads), ann) = (mail_and_ads(), joined("ann"))
    expect ann.open_tab("/record").is_visible("No purpose has been answered yet.")
    agree_on("03-02", "ann", ads)
    tab = open_blank_tab()
    tab.set_time_zone("Pacific/Auckland")
    tab.visit("/")
    sign_in_by_form(tab, "ann", "a-password")
    tab.click("Record")
    expect record_lines(tab)
      == ["Ads", "Added in version 1", "From Mar 2", "Receipt No. 000001", "Still covered"]
  })
}

test "someone else's record is refused just as one that doesn't exist is" {
  play(() => {
    ((mail, _), _, _) = (mail_and_ads(), joined("ann"), joined("bo"))
    agree_on("03-02", "bo", mail)
    (ann, bo_id) = (signed_in("ann"), id_of(admin(), "bo"))
    expect ann.send(Server.records.of(id_of(admin(), "ann"))).name == "ann"
    for (reader, id) in [(copy ann, copy bo_id), (copy ann, "nobody"), (admin(), "nobody")] {
      expect reader.send(Server.records.of(id)) fails e
        and e.kind is :not_found
        and e.message == "That record can't be found."
    }

    expect anonymous().send(Server.records.of(bo_id)) fails e and e.kind is :signed_out
  })
}

test "a printed record has its periods and receipts, and no controls" with test_tabs {
  play(() => {
    ((mail, _), _) = (mail_and_ads(), joined("ann"))
    agree_on("03-02", "ann", mail)
    refuse_on("03-05", "ann", mail)
    tab = record_tab("ann")
    tab.set_printing(true)
    expect tab.is_visible("Withdrew, in receipt No. 000002")
      and tab.is_visible("Receipt No. 000001")
    expect not tab.is_visible("Print") and not tab.is_visible("Admin")
    expect not tab.overflows_horizontally(css("main"))
  })
}
