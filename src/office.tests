// The office's calendar, at an hour when it doesn't show UTC's date.
import calls { Edit, Seen }
import server/scenarios { wait }
import ./account
import ./contacts
import ./helpers/accounts { editor, officer }
import ./helpers/calendar { march }
import ./helpers/samples { contact_form, notice_details }
import ./helpers/sending {
  add_contact, add_dredging, add_work, send_hand_over, send_news, send_request, send_withdrawal,
  work_card,
}
import ./main { play_in }
import ./notices
import ./works

with scenarios

// Plays a scene at 10:30 UTC on March 5, at each end of the world, and gives it the office's day.
fn at_either_end(scene: fn(Int)) {
  (time_zone, day) = each(("<+14>-14", 6), ("<-12>12", 4))
  play_in(time_zone, () => {
    wait(4 * 24h + 90m)
    scene(day)
  })
}

test "every mutation signs with the office's day" {
  at_either_end(day => {
    ann = officer("ann")
    id = add_dredging(ann, none)
    _ = ann.send(Server.notices.correct(id, Edit.of(notice_details("12"), notice_details("13"))))
    send_request(ann, id)
    send_news(ann, id, :new_date(march(day)))
    ann.send(Server.works.strike_date(Seen.of(work_card(ann, id).version)))
    send_hand_over(ann, id, add_contact(ann, "Iain"))
    send_news(ann, id, :finished(march(1)))
    ann.send(Server.works.reopen(Seen.of(work_card(ann, id).version), "It's back."))
    send_news(ann, id, :finished(march(1)))
    send_withdrawal(editor("ed"), id)

    file = ann.send(Server.notices.file(id))
    expect file.log.map(line => line.day) == List.filled(11, march(day))
    morag = copy ann.send(Server.contacts.list())[0].id
    _ = ann.send(Server.contacts.correct(morag, Edit.of(contact_form("Morag"), contact_form("Mo"))))
    expect ann.send(Server.contacts.file(morag)).log.map(line => line.day) == [march(day)]
    expect file.today == march(day) and ann.send(Server.account.me()).today == march(day)
  })
}

test "a finish is in the future until the office's day has come" {
  at_either_end(day => {
    ann = officer("ann")
    id = add_dredging(ann, none)
    expect send_news(ann, id, :finished(march(day + 1))) fails e and e.message.contains("come yet")
    send_news(ann, id, :finished(march(day)))
    expect work_card(ann, id).finish?.confirmed_on == march(day)
  })
}

test "a handover goes by the office's day" {
  at_either_end(day => {
    ann = officer("ann")
    id = add_dredging(ann, march(day - 1))
    (morag, iain) = (work_card(ann, id).details.contact_id, add_contact(ann, "Iain"))
    _ = add_work(ann, id, "Piling", morag, march(day))
    for position in 0..2 { send_hand_over(ann, id, iain, position: position) }
    wait(24h)
    expect ann.send(Server.contacts.list()).map(row => row.pace.missed) == [1, 1]
  })
}
