// The tasks that call the two servers. Each takes one piece of work from the run's loop, and puts
// what came of it in `Replies`. They keep no state, and decide nothing.
import queue
import tasks
import web
import ./books { Books }
import ./pull { Query }
import ./tokens { Renewal, Token, TokenServer }

// One request to the bookkeeping service, which is given up when it `expires`.
pub data Errand { lane: Size, client: Text, query: Query, token: Token, expires: MonotonicTime }

pub data Reply { errand: Errand, sent: web.SendResult, ended: MonotonicTime }

// The last moment at which the request can have reached the service, as far as we can know.
pub fn Reply.arrived_by(self) -> MonotonicTime {
  got_no_response = @sent is :timed_out | :canceled(none) | :not_sent(:timed_out)
  if got_no_response { max(@ended, @errand.expires) } else { @ended }
}

pub type Work = errand(Errand) | renewal

pub type Done = reply(Reply) | renewal(Renewal)

pub shared port Replies = queue.Queue<Done> { handle }

pub fn replies(take request: queue.Request<Done>) -> queue.Response<Done> {
  Replies.handle(request)
}

pub fn do_work(service: Books, token_server: TokenServer, take work: Work) {
  claim Books.send.calls.size <= 1

  done: Done = match take work {
    :errand(errand) => :reply(send_errand(service, errand))
    :renewal => :renewal(token_server.fetch())
  }

  if not queue.try_put(replies, done) { panic("the queue has room for every reply") }
}

fn send_errand(service: Books, take errand: Errand) -> Reply {
  claim Books.send.calls.size <= 1
  claim before Books.send(_, _, client, query) {
    client == (old errand).client and query == (old errand).query
  }

  sent = tasks.limit_waits(
    errand.expires - Clock.monotonic(),
    () => service.send(errand.token, errand.client, errand.query),
  )
  Reply { errand, sent, ended: Clock.monotonic() }
}
