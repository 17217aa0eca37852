{"id":"gym-1","merchant":"Lekki Fitness","customer":"Ada","status":"active","starts_on":"2026-06-10","price_kobo":1500000,"every_months":1,"billed_through":"2027-03-09"}
{"id":"gym-2","merchant":"Lekki Fitness","customer":"Bola","status":"active","starts_on":"2027-02-20","trial_days":14,"price_kobo":1500000,"every_months":1,"billed_through":"2027-03-05"}
{"id":"gym-3","merchant":"Lekki Fitness","customer":"Chidi","status":"active","starts_on":"2026-12-31","price_kobo":1500000,"every_months":1,"billed_through":"2027-03-30"}
{"id":"gym-4","merchant":"Lekki Fitness","customer":"Dayo","status":"canceled","starts_on":"2026-01-05","price_kobo":1500000,"every_months":1,"billed_through":"2026-08-04"}
{"id":"tv-1","merchant":"Kano Cable","customer":"Efe","status":"active","starts_on":"2027-01-15","price_kobo":800000,"every_months":1,"cycles":12,"pauses":[{"from":"2027-08-01","through":"2027-08-31"}],"discounts":[{"from":"2027-01-15","through":"2027-04-30","percent":25}],"billed_through":"2027-03-14"}
