// Bad news should win a tie in time, but each log keeps its own order, which can prevent that.
import ./events { Event }
import ./logs { Entry }
import ./production { Production }

// The bad news at one moment, with the position of its log, by the clip or drive that it names.
pub type Ties { time: Moment? = none, bad_news: Map<Text, List<(Size, Event)>> = Map() }

pub fn Ties.new() -> Ties { Ties {} }

// Takes each entry in order, and returns whether it undoes another log's bad news of the same time.
pub fn Ties.undoes_bad_news(
  edit self,
  entry: Entry,
  log: Size,
  is_bad_news: Bool,
  production: Production,
) -> Bool {
  if @time != entry.order.0 {
    @time = entry.order.0
    @bad_news.clear()
  }

  name = match entry.event {
    :copied(file) | :failed(file) => file.clip[..]
    :checked(file) => file.clip[..]
    :lost(named) | :found(named) => named.drive[..]
    else => return false
  }

  if is_bad_news {
    @bad_news.get_or_insert(name, []).push((log, entry.event))
    return false
  }

  tied = @bad_news.get(name) else return false
  tied.any(((other_log, news)) => other_log != log and undoes(entry.event, news, production))
}

fn undoes(event: Event, news: Event, production: Production) -> Bool {
  folder = match news {
    :failed(file) => file.folder[..]
    :checked(file) => file.folder[..]
    else => return event is :found(_)
  }

  event is :copied(file) and production.locate(file.folder) == production.locate(folder)
}
