// How the page says that it hasn't done what was asked.
import widgets/toasts

pub fn show(message: Str) { toasts.show(message, kind: :error, duration: 8s) }
