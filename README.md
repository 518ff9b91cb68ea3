# Training load workout server

Prescribes each cyclist's daily workout over TCP, sized so that the ratio of fatigue to fitness stays under the rider's cap.
