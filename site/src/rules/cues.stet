// Which of a minute's events is worth a sound.
import ./service { Service }

pub type Cue = door | order | favorite | delivery | trouble | closing

// Only the one that matters most is heard.
pub fn cue_for(service: Service) -> Cue? {
  if service.is_over() { return :closing }
  news = service.news.filter(it => it.at == service.now)
  if news.any(it => it.happening is not :delivered(_)) { return :trouble }
  if not news.is_empty() { return :delivery }
  ordering = service.diners.filter(it => it.stage is :ordered(_, at) and at == service.now)
  if ordering.any(diner => diner.verdict() == :favorite) { return :favorite }
  if not ordering.is_empty() { return :order }
  if service.diners.any(diner => diner.seated_at == service.now) { :door } else { none }
}
