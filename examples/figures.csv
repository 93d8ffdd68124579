index,month,value,published
RPI,2021-03,300.0,2021-04-21
RPI,2022-03,321.0,2022-04-13
RPI,2022-04,324.5,2022-05-18
RPI,2023-03,330.0,2023-04-19
RPI,2024-03,329.1,2024-04-17
