import server/scenarios { anonymous, checkpoint, wait }
import ./main { play }

test "a call to join is refused, and mails no code" with scenarios {
  code: Text? = each(none, some(""), some("123456"))
  play(() => {
    since = checkpoint()
    expect anonymous().send(Server.account.join("bo", "bo@example.com", "a-password", code)) fails e
      and e.kind is :forbidden
      and e.message == "You need an invitation to join."
    wait(1m)
    expect since.outgoing_calls("MAIL bo@example.com").is_empty()
    expect anonymous().send(Server.account.sign_in("bo@example.com", "a-password")) fails _
  })
}

test "a call to join that's written by hand gets the same answer" with scenarios {
  play(() => {
    body = `{"name":"bo","email":"bo@example.com","password":"a-password","code":"123456"}`
    reply = anonymous().post("/_calls/account/join", body)
    expect reply.status() == 403 and reply.contains("You need an invitation to join.")
  })
}
