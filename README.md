# workqueue
A deduplicating work queue that reruns keys changed during their own processing, and parks blocked
keys until a relevant event occurs.
