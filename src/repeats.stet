// The store keeps a write's reply for a day, in case the request is repeated with its idempotency
// key. So a body that's long, or that can go out of date, is added after the write.
import json { Json }
import server/http { Response }

pub fn with_body<T: Json>(saved: Response, view: T) -> Response {
  shown = http.json_of(saved.status, view)
  if saved.is_repeat { shown.as_repeat() } else { shown }
}
