// Which job the person is reading about, and which ones they have ever finished.
import storage
import ./rules/jobs { Job }

live saved = storage.slot("finished", List<Text>())

pub live finished = Job.all.filter(job => @saved.value.has(job.name))

pub var chosen = Job.itch

pub fn choose(job: Job) { @chosen = job }

pub fn tick(job: Job) {
  if @finished.has(job) { return }
  @saved.change(names => names.push(job.name))
}

// The first job after the chosen one that's still to do.
pub live next: Job? =
  (Job.all[Int(@chosen) + 1..] + Job.all[..Int(@chosen)]).first_where(job => not @finished.has(job))
