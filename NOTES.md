# Notes

## Open questions
- **When is a cycle "repeating"?** The first climb of a cycle looks just like growth. We forecast
  nothing for the first two weeks, which is long enough to see a weekly cycle twice. A longer cycle
  can be reported as growth until its second peak, and a new disk that fills within two weeks gets
  no warning until it's full.
- **Can customers share a pool?** We assume not, since a pool's usage would tell one customer about
  another. Two customers' pools with the same name are two pools.
- **Who measures a pool?** We assume that an agent does, because its volumes' sum leaves out
  snapshots, compression and volumes that nobody watches. A pool that's named but never measured has
  no forecast.

## Rules that must always hold
1. Enlarging a disk never appears as a drop in bytes used.
2. A volume's forecast is never later than that of the pool it depends on.
3. A repeating cycle with level peaks below capacity is never reported as growth.
4. Customers see only their own equipment, and an agent reports only for its own customer.
5. Whatever will likely fill first is at the top of the list.
6. A reading that was acknowledged isn't lost, and sending it again changes nothing.
7. A past forecast is judged as it was made, and is never rewritten with hindsight.
