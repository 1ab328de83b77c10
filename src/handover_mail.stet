// The mail to a delegate who has lost their seat, or been disabled. It's in Portuguese.
import error
import json { Json }
import logging
import smtp
import tzdata
import server/jobs
import server/mail
import ../share/legible { shown }
import ./mail_settings { Mailer }
import ./record { SeatChange }
import ./state { database }

pub data Notice {
  address: Text,
  year: Int,
  district: Text,
  change: SeatChange,
  author: Text,
  wait_end: Moment,
}

pub Notice is Json { is_saved = true }

// A notice is saved with its handover and sent afterwards, so a broken relay can't hold that up.
pub data Notices {}

pub Notices is jobs.Queue {
  name = "handover_mail"
  Value = Notice
}

// Sends the notices until the server stops. With no settings, they wait for a start that has them.
pub fn send_notices() {
  mailer = mail_settings.mailer() catch e {
    logging.warn("delegates won't be told of handovers, since mail can't be sent: {e}")
    return
  }

  // At any other pace, some refusals of one address would pause all of the mail.
  Notices {}.run_calls(database, :exact, job => send(mailer, job), options: jobs.Options {
    give_up: :after(72h),
  })
}

// If this fails, it's called again later.
fn send(mailer: Mailer, job: jobs.Job<Notice>) {
  address = smtp.Address.parse_international(job.value.address)
    else fail jobs.give_up(error.other("a delegate's address can't be mailed"))
  message = smtp.Mail {
    sender: smtp.Mailbox { name: "", address: mailer.sender },
    to: [smtp.Mailbox { name: "", address }],
    subject: "Mudança na representação da sua região",
    text: job.value.body(),
  }

  // A full mailbox or a wrong setting can be worded as a final refusal, so none is taken for one.
  jobs.require_sent(match mail.try_send_smtp(mailer.relay, job.idempotency_key, message) {
    :give_up(refusal, _) => :retry(refusal)
    verdict => verdict
  })
}

fn Notice.body(self) -> Text {
  district = shown(@district)
  deed: Text = match @change {
    :seated(_) | :replaced(_, _) => "nomeou outra conta para representar {district} no seu lugar"
    :unseated(_) => "retirou você da representação de {district}"
    :disabled(_) => "desativou a sua conta, que representa {district}"
  }

  brasilia = tzdata.load("America/Sao_Paulo") else panic("that zone is built in")
  end = brasilia.format("%d/%m/%Y às %H:%M:%S, no horário de Brasília (UTC%:z)", @wait_end)
  "{shown(@author)} {deed}, no orçamento de {@year}.\n\n"
    + "O resultado não pode ser publicado antes de {end}. "
    + "Se você não concorda, procure a coordenação até lá.\n"
}
