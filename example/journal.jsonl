{"date":"2025-01-01","right":"VN-SKIN","type":"grant","distributor":"Hoa Sen Trading","country":"VN","product_line":"skincare","make_up_days":60}
{"date":"2025-01-01","right":"VN-SKIN","type":"target","through":"2025-06-30","amount":100000}
{"date":"2025-01-01","right":"VN-SKIN","type":"target","through":"2025-12-31","amount":120000}
{"date":"2025-01-01","right":"VN-SKIN","type":"target","through":"2026-06-30","amount":120000}
{"date":"2025-03-03","right":"VN-SKIN","type":"order","id":"PO-1","due":"2025-04-15","amount":115000}
{"date":"2025-04-10","right":"VN-SKIN","type":"shipment","id":"SH-1","order":"PO-1","amount":115000}
{"date":"2025-05-20","right":"VN-SKIN","type":"return","shipment":"SH-1","amount":5000,"reason":"unwanted"}
{"date":"2025-10-01","right":"VN-SKIN","type":"order","id":"PO-2","due":"2025-11-14","amount":90000}
{"date":"2025-11-03","right":"VN-SKIN","type":"shortage","order":"PO-2","amount":30000}
{"date":"2025-11-12","right":"VN-SKIN","type":"shipment","id":"SH-2","order":"PO-2","amount":60000}
{"date":"2026-01-10","right":"VN-SKIN","type":"notice","period_through":"2025-12-31"}
{"date":"2026-01-26","right":"VN-SKIN","type":"order","id":"PO-3","due":"2026-03-06","amount":25000}
{"date":"2026-03-04","right":"VN-SKIN","type":"shipment","id":"SH-3","order":"PO-3","amount":25000}

{"date":"2025-01-01","right":"TH-SUN","type":"grant","distributor":"Siam Glow","country":"TH","product_line":"suncare","make_up_days":30}
{"date":"2025-01-01","right":"TH-SUN","type":"target","through":"2025-12-31","amount":80000}
{"date":"2025-02-10","right":"TH-SUN","type":"order","id":"PO-7","due":"2025-03-31","amount":70000}
{"date":"2025-03-05","right":"TH-SUN","type":"cancellation","order":"PO-7","amount":20000}
{"date":"2025-03-24","right":"TH-SUN","type":"shipment","id":"SH-7","order":"PO-7","amount":50000}
{"date":"2026-01-05","right":"TH-SUN","type":"notice","period_through":"2025-12-31"}
