// Data that was saved by earlier versions.
import codec
import server/scenarios { kill, move_clock, start, write_file }
import ./agents { Agent, accepted, with_server }
import ./plant { Plant }

with scenarios

// The journal that the last build without waits left when it was killed after a post of bit 3 to
// subscriber 1, without the zeros at its end.
const before_waits = """
  CgoKCgoKCgoKCgoKCgoKCgoKCgoKCgoKCgoKCgoKCgoKCgoKCgoKCgoKCgoKMjkzODc5NTkxMCAjMiAxNjE3CgozMjk5MzU3
  MDQ4IDAgAwltYWlsYm94ZXMCAgAPbGF0ZXN0X3JlcXVlc3RzAgIAFmNvdW50ZXJzX2Zyb21fcmVmdXNhbHMCAgAXa2l0X2tl
  eXNfdXNlZCB2ZXJzaW9uIDICAgAWa2l0X2tleXNfZHVlIHZlcnNpb24gMgICAAoKMTUzNTY1Mzc2MiAwIAMJbWFpbGJveGVz
  AQE0g6scH4fUyR5gej0dfGQGhcFh6qAEqRS54MKBPGNgYEBRZjAyYzkyYjcxZTA2OTIzMmJAYA9sYXRlc3RfcmVxdWVzdHMB
  ATSDqxwfh9TJHmB6PR18ZAaFwWHqoASpFLngwoE8Y2BgQFFmZjc1OTgyOGYzNjNjNmYxYkBgFmNvdW50ZXJzX2Zyb21fcmVm
  dXNhbHMBATSDqxwfh9TJHmB6PR18ZAaFwWHqoASpFLngwoE8Y2BgQFFmMzZiNWYyMDYzYmYwMjYzN0BgAAEB/zgEAAAAAAAA
  gvwn5ddqSW1haWxib3hlc2HAdmtPbGF0ZXN0X3JlcXVlc3RzY8B2a8B2a8Blg1Zjb3VudGVyc19mcm9tX3JlZnVzYWxzYsB2
  a8Blg1draXRfa2V5c191c2VkIHZlcnNpb24gMmPAdmvA2PPA2PNWa2l0X2tleXNfZHVlIHZlcnNpb24gMmTAdmvAdmvA2PPA
  2PN4WhmWaYJwQrp9wNnsYUltYWlsYm94ZXMZTnaCcEK6fcDZ7GFPbGF0ZXN0X3JlcXVlc3RzGc+8gnBCun3A2exhVmNvdW50
  ZXJzX2Zyb21fcmVmdXNhbHMZj0KCcEK6fcDZ7GFHY291bnRlchlkvIJwQrp9wNnsYUN0YWcZtQOCcEK6fcCpXWFMd2FzX2Fj
  Y2VwdGVkGSvTgnBCun3A2exhSHNlcXVlbmNlGYPmgnBCun3A2exhR3BlbmRpbmcZatiCcEK6fcDZ7GFGbWFza2VkGbJRgnBC
  un3A2exhS3Nob3duX3NpbmNlGYVvgnBCun3A2exhTWtpdF9rZXlzX3VzZWQZfIaCcEK6fcDZ7GFMa2l0X2tleXNfZHVlGfqb
  gnBCun3A2exhRXVudGlsGebngnBCun3A2exhQ3N1bRnmPYJwQrp9wNnsYURyb2xlGbQ/gnBCun3A2exhRXJlcGx5GYOYgnBC
  un3A2exhSHJlc3BvbnNlGWoxgnBCun3A2exhR2ZhaWx1cmUZpM2CcEK6fcDZ7GFGc3RhdHVzGXQlgnBCun3A2exhSGNhbmNl
  bGVkGRYsgnBCun3A2exhR21lc3NhZ2UZ5QWCcEK6fcDZ7GFFZmllbGQZauGCcEK6fcDZ7GFFbGFiZWwZjhqCcEK6fcDZ7GFF
  Y2F1c2UZxZWCcEK6fcDZ7GFEY29kZRlQO4JwQrp9wNnsYURraW5kGbswgnBCun3A2exhSHByb2JsZW1zGbqmgnBCun3A2exh
  RnJlYXNvbhkfiYJwQrp9wNnsYURzYWlkGeE+gnBCun3A2exhR2ludmFsaWQZOJ6CcEK6fcDZ7GFIcmVqZWN0ZWQZXxmCcEK6
  fcDZ7GFJdG9vX2xhcmdlGcnqgnBCun3A2exhTGFscmVhZHlfZG9uZRkxOoJwQrp9wNnsYUxrZXlfY29uZmxpY3QZ36KCcEK6
  fcDZ7GFEYm9keRmMD4JwQrp9wNnsYUdoZWFkZXJzGd8wgnBCun3A2exhRG5hbWUZlJGCcEK6fcDZ7GFFdmFsdWUZSaaCcEK6
  fcDZ7GFFZW1wdHkZ4pSCcEK6fcDZ7GFEanNvbhnY84JwQrp9wNnsYUR0ZXh0GbW1gnBCun3A2exhRWJ5dGVzGbxAgnBCun3A
  2exhTGtpdF9zdG9yZV9pZBnjhIJwQrp9wNnsYU1raXRfZmlsZXNfdGFnGebCgnBCun3A2exhUWtpdF9maWxlc19yZWNvdW50
  CgozOTYzMzk1MDYwIDAgAwxraXRfc3RvcmVfaWQBAAHgDWtpdF9maWxlc190YWcBAAHgEWtpdF9maWxlc19yZWNvdW50AQAB
  4AtraXRfbGFzdF9pZAEAAQAKCjI3NzU5MjU1MjYgMyAKCjE4ODIzNzI1ODggMTYxNyADDGtpdF9zdG9yZV9pZAEAIlggMGEz
  ZDk3ZGQ2NmQ3NTg5YWMyNTI5MDAyNWQ0YjdhODYKCjI4NTc5NzMwNDkgMTY4NiADCW1haWxib3hlcwICAQKhAU6EslEr02rY
  g+ZYQAAAAAEAAAAAAAAAAAAAAAAAAAAAAAAAAAAAAAAAAAAAAAAAAAAAAAAAAAAAAAAAAAAAAAAAAAAAAAAAAAAAAAABAAgP
  bGF0ZXN0X3JlcXVlc3RzAgIBDaEBoWSoTFS+F7SWZZkag7UDj0JkvAEfBkwNetKE+BgfepUncD113/AKCjI2NjkzMzE4MTcg
  PTE4NjAK
  """

// The same from the last build without time limits, after subscriber 1 masked bit 5 and that bit
// was posted.
const before_time_limits = """
  CgoKCgoKCgoKCgoKCgoKCgoKCgoKCgoKCgoKCgoKCgoKCgoKCgoKCgoKCgoKMjIyOTEyNDY2MyAjMiAxNzg3CgozODQ5MTMy
  MDM2IDAgAwltYWlsYm94ZXMCAgAPbGF0ZXN0X3JlcXVlc3RzAgIAFmNvdW50ZXJzX2Zyb21fcmVmdXNhbHMCAgAFd2FpdHMC
  AgAXa2l0X2tleXNfdXNlZCB2ZXJzaW9uIDICAgAWa2l0X2tleXNfZHVlIHZlcnNpb24gMgICAAoKMjk5NDc1MDQzIDAgAwlt
  YWlsYm94ZXMBATSDqxwfh9TJHglQrZl9ZAaFwWHqoASpFLngwoE8Y2BgQFFmMDJjOTJiNzFlMDY5MjMyYkBgD2xhdGVzdF9y
  ZXF1ZXN0cwEBNIOrHB+H1MkeCVCtmX1kBoXBYeqgBKkUueDCgTxjYGBAUWZmNzU5ODI4ZjM2M2M2ZjFiQGAWY291bnRlcnNf
  ZnJvbV9yZWZ1c2FscwEBNIOrHB+H1MkeCVCtmX1kBoXBYeqgBKkUueDCgTxjYGBAUWYzNmI1ZjIwNjNiZjAyNjM3QGAFd2Fp
  dHMBATSDqxwfh9TJHglQrZl9ZAaFwWHqoASpFLngwoE8Y2BgQFFmOWY2NWY2ZWYzMWIyOWM1OEBgAAEB/50EAAAAAAAAgvwn
  5ddsSW1haWxib3hlc2HAdmtPbGF0ZXN0X3JlcXVlc3RzY8B2a8B2a8Blg1Zjb3VudGVyc19mcm9tX3JlZnVzYWxzYsB2a8Bl
  g0V3YWl0c2HAdmtXa2l0X2tleXNfdXNlZCB2ZXJzaW9uIDJjwHZrwNjzwNjzVmtpdF9rZXlzX2R1ZSB2ZXJzaW9uIDJkwHZr
  wHZrwNjzwNjzeGQZlmmCcEK6fcDZ7GFJbWFpbGJveGVzGU52gnBCun3A2exhT2xhdGVzdF9yZXF1ZXN0cxnPvIJwQrp9wNns
  YVZjb3VudGVyc19mcm9tX3JlZnVzYWxzGcs2gnBCun3A2exhRXdhaXRzGXy0gnBCun3A2exhRnN0YXJ0cxmiAoJwQrp9wNns
  YUllc2NhbGF0ZWQZG42CcEK6fcDZ7GFEYml0cxkr04JwQrp9wNnsYUhzZXF1ZW5jZRmtQoJwQrp9wNjGYUJhdBmPQoJwQrp9
  wNnsYUdjb3VudGVyGWS8gnBCun3A2exhQ3RhZxm1A4JwQrp9wKldYUx3YXNfYWNjZXB0ZWQZg+aCcEK6fcDZ7GFHcGVuZGlu
  Zxlq2IJwQrp9wNnsYUZtYXNrZWQZslGCcEK6fcDZ7GFLc2hvd25fc2luY2UZhW+CcEK6fcDZ7GFNa2l0X2tleXNfdXNlZBl8
  hoJwQrp9wNnsYUxraXRfa2V5c19kdWUZ+puCcEK6fcDZ7GFFdW50aWwZ5ueCcEK6fcDZ7GFDc3VtGeY9gnBCun3A2exhRHJv
  bGUZtD+CcEK6fcDZ7GFFcmVwbHkZg5iCcEK6fcDZ7GFIcmVzcG9uc2UZajGCcEK6fcDZ7GFHZmFpbHVyZRmkzYJwQrp9wNns
  YUZzdGF0dXMZdCWCcEK6fcDZ7GFIY2FuY2VsZWQZFiyCcEK6fcDZ7GFHbWVzc2FnZRnlBYJwQrp9wNnsYUVmaWVsZBlq4YJw
  Qrp9wNnsYUVsYWJlbBmOGoJwQrp9wNnsYUVjYXVzZRnFlYJwQrp9wNnsYURjb2RlGVA7gnBCun3A2exhRGtpbmQZuzCCcEK6
  fcDZ7GFIcHJvYmxlbXMZuqaCcEK6fcDZ7GFGcmVhc29uGR+JgnBCun3A2exhRHNhaWQZ4T6CcEK6fcDZ7GFHaW52YWxpZBk4
  noJwQrp9wNnsYUhyZWplY3RlZBlfGYJwQrp9wNnsYUl0b29fbGFyZ2UZyeqCcEK6fcDZ7GFMYWxyZWFkeV9kb25lGTE6gnBC
  un3A2exhTGtleV9jb25mbGljdBnfooJwQrp9wNnsYURib2R5GYwPgnBCun3A2exhR2hlYWRlcnMZ3zCCcEK6fcDZ7GFEbmFt
  ZRmUkYJwQrp9wNnsYUV2YWx1ZRlJpoJwQrp9wNnsYUVlbXB0eRnilIJwQrp9wNnsYURqc29uGdjzgnBCun3A2exhRHRleHQZ
  tbWCcEK6fcDZ7GFFYnl0ZXMZvECCcEK6fcDZ7GFMa2l0X3N0b3JlX2lkGeOEgnBCun3A2exhTWtpdF9maWxlc190YWcZ5sKC
  cEK6fcDZ7GFRa2l0X2ZpbGVzX3JlY291bnQKCjM5NjMzOTUwNjAgMCADDGtpdF9zdG9yZV9pZAEAAeANa2l0X2ZpbGVzX3Rh
  ZwEAAeARa2l0X2ZpbGVzX3JlY291bnQBAAHgC2tpdF9sYXN0X2lkAQABAAoKMjc3NTkyNTUyNiAzIAoKMjU4MTYwNjk4NSAx
  Nzg3IAMMa2l0X3N0b3JlX2lkAQAiWCA1YzNhYmZlNzVlOGMxZjI4NzhhNDhiYWU5NzYxZDliZgoKMTYzODIwMzMxMiAxODU2
  IAMJbWFpbGJveGVzAgIBAqEBT4SyUSvTatiD5lhAAAAAAAAAAAAAAAAAAAAAAAAAAAAAAAAAAAAAAAAAAAAAAAAAAAAAAAAA
  AAAAAAAAAAAAAAAAAAAAAAAAAAAAAAEYIAAPbGF0ZXN0X3JlcXVlc3RzAgIBDaEBoQGoDUihC2oRpv4ag7UDj0JkvAEfirW+
  r6CK+BgfCaTI0vu74d5MCgoyNzQ3NDQ2NzQ3IDIwMzIgAwltYWlsYm94ZXMCAgECoQFQhLJRK9Nq2IPmWEAAAAAAAAAAAAAA
  AAAAAAAAAAAAAAAAAAAAAAAAAAAAAAAAAAAAAAAAAAAAAAAAAAAAAAAAAAAAAAAAAAAAAAAAARggGCAPbGF0ZXN0X3JlcXVl
  c3RzAgIBDaEBoWSoTFS+F7SWZZkag7UDj0JkvAEf3Kgwu6CK+BgfBFydhVWl22AKCjE3NjI2NjY4NTMgPTIyMDgK
  """

fn restore_old_data(old_journal: Str) {
  kill()
  journal = codec.from_base64(old_journal) else panic("it's in base 64")
  write_file("data/state.0", "\n{"-".repeat(62)}\n")
  write_file("data/state.1", journal + List.filled(4096, u8(0)))
}

test "an alarm from before waits were kept is escalated at once, and only once" {
  with_server(() => {
    var plant = Plant([(1, 9, 4, each(3, 86_400))])
    restore_old_data(before_waits)
    start([])
    expect plant.notice_at_s(from: 0s, by: 1s) == [1, 1 << 4, 0]
    expect plant.at_a.whole_notice() == [1, 1 << 3, 0]
    expect plant.at_s.acknowledge(1, 1 << 4) == accepted and plant.at_s.whole_notice() == [2, 0, 0]

    kill()
    start([])
    expect plant.at_s.notice(5s) is none and plant.at_s.overdue(from: 0) == (1, 1 << 3)
  })
}

test "such an alarm is overdue through later posts, until it's cleared or masked" {
  with_server(() => {
    var plant = Plant([(1, 3, 4, 60)]), panel = Agent(1, "panel")
    supervisor = Agent(3, "supervisor")
    restore_old_data(before_waits)
    start([])
    plant.sensor.counter = 1 << 63  // The old post's counter was the time.
    expect plant.sensor.post(1, 1 << 3 | 1 << 5) == accepted
    expect supervisor.overdue(from: 0) == (1, 1 << 3)

    expect panel.send(each(panel.request(:acknowledge(2, 1 << 3)), panel.request(:mask(1 << 3))))
      == accepted
    expect supervisor.overdue(from: 0) == (0, 0)
    expect plant.sensor.post(1, 1 << 3) == accepted and panel.unmask(1 << 3) == accepted
    expect supervisor.overdue(from: 0) == (0, 0)
  })
}

test "a mask from before there were time limits lasts until it's unmasked" {
  with_server(() => {
    var plant = Plant()
    restore_old_data(before_time_limits)
    start([])
    expect plant.at_a.whole_notice() == [1, 0, 1 << 5] and plant.at_a.notice(5s) is none
    move_clock(24h * 3650)
    expect plant.at_a.notice(5s) is none

    plant.at_a.counter = 1 << 63  // The old mask's counter was the time.
    expect plant.at_a.unmask(1 << 5) == accepted and plant.at_a.whole_notice() == [2, 1 << 5, 0]
  })
}
