{
  "felles.dager": "{dager, plural, one {one day} other {# days}}",
  "felles.kontakt": "Call us on {@felles.telefon} if you have questions.",
  "forside.hilsen": "Hello, {navn}!",
  "forside.ordliste": "",
  "forside.varsler": "You have {antall, plural, =0 {no new notices} one {one new notice} other {# new notices}}.",
  "klage.frist": "You have six weeks to appeal.",
  "klage.hjelp": "We can help you. {@klage.right}",
  "klage.rett": "You can appeal this decision. {@klage.frist}",
  "meldekort.frist": "Send {@felles.meldekort} by {frist, date}.",
  "meldekort.uke": "This is your {uke, selectordinal, one {#st} two {#nd} few {#rd} other {#th}} week.",
  "soknad.barn": "You {rolle, select, mor {are the mother of} far {are the father of} other {care for}} {barn, plural, one {one child} other {# children}}.",
  "soknad.mottatt": "Thank you, {navn}. We have your application. {@felles.kontakt}",
  "soknad.send": "Send the application",
  "utbetaling.neste": "You get {beløp, number, currency} for {@felles.dager}.",
  "utbetaling.skatt": "We have deducted tax."
}
