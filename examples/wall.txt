A kiln's brick wall is {L = 10 to 40 step 5} cm thick, has an area of {A = 2.0 to 6.0 step 0.5} m² and conducts {k = 0.72} W/(m·K). As it cools, its inner face is at {Ti = 60 to 180 step 5} °C and its outer face is at {To = 0 to 40} °C. At what rate does it lose heat?
---
let ΔT = Ti - To
answer Q = k * A * ΔT / (L / 100) [W]

limit ΔT >= 40
limit 300 <= Q <= 3000

mistake Left the thickness in cm: k * A * ΔT / L
mistake Added the temperatures: k * A * (Ti + To) / (L / 100)
mistake Added 273 to the difference: k * A * (ΔT + 273) / (L / 100)
mistake Gave the flux: Q / A

versions 30
round 3 figures
gap 5%
