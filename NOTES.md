# Notes

## Rules that must always hold
1. A temperature is within a degree of the exact curve, even where two pieces meet.
2. If my probe breaks or slips out, I'm told before the kiln overfires my pots.
3. Noise, a long hold or the slow climb near peak heat never ends my firing.
4. Once the probe has been reported, it stays reported until I start again.
5. Nothing that the firmware passes in can crash or hang the controller.
