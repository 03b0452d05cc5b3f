{
  "felles.dager": "{dager, plural, one {én dag} other {# dager}}",
  "felles.kontakt": "Ring oss på {@felles.telefon} hvis du har spørsmål.",
  "felles.meldekort": "meldekortet",
  "felles.telefon": "00 00 12 34",
  "forside.hilsen": "Hei, {navn}!",
  "forside.ordliste": "Vanskelige ord? Se ordlisten.",
  "forside.varsler": "{antall, plural, =0 {Du har ingen nye varsler} one {Du har ett nytt varsel} other {Du har # nye varsler}}.",
  "klage.frist": "Klagefristen er seks uker.",
  "klage.hjelp": "Vi kan hjelpe deg. {@klage.rett}",
  "klage.rett": "Du kan klage på vedtaket. {@klage.frist}",
  "meldekort.frist": "Send {@felles.meldekort} innen {frist, date}.",
  "meldekort.uke": "Dette er din {uke}. uke.",
  "soknad.barn": "{rolle, select, mor {Du er mor til} far {Du er far til} other {Du har omsorg for}} {barn, plural, one {ett barn} other {# barn}}.",
  "soknad.mottatt": "Takk, {navn}. Vi har fått søknaden din. {@felles.kontakt}",
  "soknad.send": "Send søknaden",
  "utbetaling.neste": "Du får {beløp, number, currency} for {@felles.dager}.",
  "utbetaling.skatt": "Vi har trukket {beløp, number, currency} i skatt."
}
