name,capacity,sessions,half_life
web-01,4000,2300,4m
web-02,4000,2100,5m
web-03,4000,2650,3m
api-01,6000,3400,90s
api-02,6000,2900,2m
chat-01,3000,1900,12m
chat-02,3000,1500,9m
video-01,2000,1450,7m
video-02,2000,700,6m
legacy,1000,880,45s
