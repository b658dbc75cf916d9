# Notes

## Open questions about the spec

- **May points that aren't datums show a mirror image?** The spec says that only datums influence
  the fit, and also to refuse when "the data" clearly calls for a mirror image. Datums that share a
  plane, as any three do, fit just as well with an axis backward, and the report would then show a
  sound frame as badly bent. So when the datums can't tell, the other points may cause a refusal or
  a warning. They never change the fit.
- **Which file marks the datums?** The measured one, since which landmarks can be trusted depends
  on where this vehicle was hit.

## Rules that must always hold

1. The fit never stretches or mirrors the frame. It only turns and shifts it.
2. Only datums influence the fit, so damage elsewhere shows at its full size.
3. No other turn and shift brings the datums closer, by their weighted squared distances.
4. Every point that I measured is reported, against the reference point of the same name.
5. If my datums can't fix the rotation, as when they lie along one line, I get no numbers.
6. A clear mirror image is refused and explained, but good datums that share a plane are accepted.
